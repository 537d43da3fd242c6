// Each title, note and line runs in the direction of its own first letter. Markup says so with
// <bdi>, dir="auto" or the class "lines", and these are for where it can't.
import unicode

// Unicode sets these blocks aside for Hebrew, Arabic and the other such scripts.
fn is_right_to_left(c: Char) -> Bool {
  c is '\u{590}'..='\u{8ff}' | '\u{fb1d}'..='\u{fdff}' | '\u{fe70}'..='\u{fefc}'
    | '\u{10800}'..='\u{10fff}' | '\u{1e800}'..='\u{1efff}'
}

pub fn has_right_to_left(text: Str) -> Bool {
  for c in text.chars {
    if is_right_to_left(c) { return true }
  }

  false
}

pub fn starts_right_to_left(text: Str) -> Bool {
  for c in text.chars {
    if unicode.is_letter(c) { return is_right_to_left(c) }
  }

  false
}

// For plain text, such as a mail. The two marks are invisible, and do what <bdi> does.
pub fn isolated(line: Str) -> Text {
  if has_right_to_left(line) { "\u{2068}{line}\u{2069}" } else { line }
}

expect starts_right_to_left("2. (פתח) VPN") and not starts_right_to_left("٢. VPN קודם")
expect not starts_right_to_left("") and isolated("Café") == "Café"
