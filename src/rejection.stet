// Why a line was rejected. The client gets "ERR" and the case's name.
pub type Rejection =
  | bad_login  // The first line isn't a LOGIN with a role and one of that role's tokens.
  | retry      // The server can't do it just now.
  | too_long
  | unknown_command
  | forbidden      // The command is for the other role.
  | bad_arguments  // The command has too many or too few arguments, or a SENT repeats a supply.
  | bad_phone      // It isn't a number, or it's a new worker's and can't exist.
  | bad_name
  | bad_supply
  | bad_ref
  | bad_week
  | bad_amount
  | bad_cover  // The weeks of cover aren't from 1 to 52.
  | bad_time   // It isn't an RFC 3339 time, or it's in the future.
  | unknown_worker
  | unknown_supply   // The supply has never been tracked for this worker.
  | already_tracked  // One of the supplies is tracked from an earlier week.
  | ref_used         // The worker already has a different waybill with this ref.
  | no_delivery      // The worker has no waybill with this ref and this supply.
  | already_arrived  // The delivery was ticked off in another week.
  | no_report
  | not_flagged
  | full  // The roster has no more room.
