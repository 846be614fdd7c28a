// Why a line was rejected. The client gets "ERR" and the case's name. README.md explains them too.
pub type Rejection =
  | bad_login        // The first line isn't a LOGIN with a role and one of that role's tokens.
  | retry            // The server can't do it just now.
  | too_long         // The line has over 4,096 bytes.
  | unknown_command  // The line's first word isn't a command.
  | forbidden        // The command is for the other role.
  | bad_arguments    // The command has too many or too few arguments, or a SENT repeats a supply.
  | bad_phone        // It isn't a number, or it's a new worker's and can't exist.
  | bad_name         // It's empty, too long, or has a character that's unsafe to print.
  | bad_supply       // The word can't be a supply's name.
  | bad_ref          // The word can't be a waybill's ref.
  // The word isn't a week, or it's one that the command can't take:
  // - in TRACK or MISSING, it has no year and would be later than next week
  // - in SENT, the delivery leaves after this week, or isn't due 0 to 12 weeks after it left
  // - in ARRIVED, it's before the delivery left, or `State.reports_allow_arrival` rules it out
  | bad_week
  | bad_amount       // An amount in a SENT isn't from 1 to 1,000,000.
  | bad_cover        // The weeks of cover aren't from 1 to 52.
  | bad_time         // It isn't an RFC 3339 time, or it's over five minutes ahead.
  | unknown_worker   // The number isn't enrolled.
  | unknown_supply   // The supply has never been tracked for this worker.
  | already_tracked  // One of the supplies is tracked from an earlier week.
  | ref_used         // The worker already has a different waybill with this ref.
  | no_delivery      // The worker has no waybill with this ref and this supply.
  | already_arrived  // The delivery was ticked off in another week.
  | no_report        // CALLED names a week that has no report.
  | not_flagged      // CALLED names a report that isn't flagged.
  | full             // The roster has no more room.
