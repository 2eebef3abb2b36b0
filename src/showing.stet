// How a cell is shown in an answer or a message. It may come from someone else's file, so it
// mustn't be able to add a line or drive the terminal. Only `unpack` prints cells as they are.
import printf
import ./spelling

// Each control code or direction mark becomes U+FFFD.
pub fn cell(text: Str) -> Text { printf.replace_control_chars(text) }

pub fn quoted(text: Str) -> Text { "\"{cell(text)}\"" }

// A name's direction marks count for nothing, so they're dropped instead.
pub fn name(text: Str) -> Text {
  if text.is_ascii() { return cell(text) }  // This saves a copy of most names.
  cell(spelling.without_direction_marks(text))
}

expect quoted("\u{200f}7\n") == "\"\u{fffd}7\u{fffd}\""
expect name("\u{200f}نور\u{1b}") == "نور\u{fffd}"
expect name("Nour\n") == "Nour\u{fffd}"
