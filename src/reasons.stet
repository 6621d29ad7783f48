// The reason that someone gives for keeping a submission.
import ./protocol { Refused }

// Refuses a reason that is blank, or more than one line.
pub fn check(reason: Str) {
  if reason.is_blank() { fail Refused { reason: "the reason can't be blank" } }
  if reason.chars.any(is_line_break) { fail Refused { reason: "the reason has to be one line" } }
}

fn is_line_break(character: Char) -> Bool {
  character is '\n'..='\r' | '\u{85}' | '\u{2028}' | '\u{2029}'
}
