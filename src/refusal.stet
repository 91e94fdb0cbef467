// Why an edit was refused. The client is sent the case's name, so no reason may depend on text
// that's hidden from the writer.
pub type Refusal =
  | out_of_range        // A position is outside the writer's copy.
  | stale               // The edit's revision can't be used.
  | reserved_character  // The text has a character that stands for a mark or a placeholder.
  | unavailable         // The server can't save anything just now.
