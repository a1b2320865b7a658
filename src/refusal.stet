// Why a command was refused. The client gets "ERR" and the case's name.
pub type Refusal =
  | unknown      // There's no such command.
  | args         // The arguments are malformed, or there are too few or too many.
  | no_aisle     // The vault has no such aisle.
  | no_carriage  // The vault has no such carriage.
  | closed       // The aisle has no gap, so nothing can get in or out.
  | no_box       // There's no box in the aisle.
  | not_closed   // An aisle can't be sealed, because it has a gap.
  | occupied     // An aisle can't be sealed, because someone may be inside.
  | no_room      // Every aisle outside the section is sealed, so its floor has nowhere to go.
  | no_request   // This client has no request with that id.
  | too_many     // This client, or the whole vault, has too many requests.
