// Why a request was refused. The client is sent the case's name, so no reason may depend on text
// that's hidden from the writer.
pub type Refusal =
  | out_of_range        // A position is outside the writer's copy.
  | stale               // The edit's revision can't be used.
  | conflict            // A change that the writer hadn't seen has made the edit unsafe.
  | reserved_character  // The text has a character that stands for a mark or a placeholder.
  | not_cleared         // The writer isn't cleared for the label, or there's no such label.
  | crosses_passage     // The text to hide has only one of a passage's marks.
  | not_a_passage       // The text to release isn't one passage with both of its marks.
  | too_large           // Typing would leave the writer's view over the limit.
  | not_allowed         // The asker isn't a steward, or is revoking their own label.
  | no_such_person      // The clearances file doesn't list the name.
  | unavailable         // The server can't save anything just now.
