// Why a line was rejected. The client gets "ERR" and the case's name.
pub type Rejection =
  | unknown_command  // The line isn't a command.
  | bad_arguments    // The command has too many or too few arguments.
  | bad_phone
  | bad_name
  | full  // The roster has no more room.
