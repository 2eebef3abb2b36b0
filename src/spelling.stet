// What counts for nothing in a name, when it's shown or looked up.
import text_search

// A phone puts these invisible marks around text that runs from right to left.
pub fn is_direction_mark(char: Char) -> Bool {
  char is '\u{61c}' | '\u{200e}' | '\u{200f}' | '\u{202a}'..='\u{202e}' | '\u{2066}'..='\u{2069}'
}

pub fn without_direction_marks(name: Str) -> Text {
  if name.is_ascii() { return name }
  Text.from_chars(name.chars.filter(char => not is_direction_mark(char)))
}

// Whether the name is shown as nothing.
pub fn is_blank(name: Str) -> Bool {
  name.chars.all(char => char.is_space() or is_direction_mark(char))
}

// Returns the text in lower case, without accents, direction marks, hyphens or apostrophes, and
// with a plain space for each space of any kind.
pub fn plain(text: Str) -> Text {
  var kept = ""
  kept.reserve(text.size)
  for char in text_search.fold(text).chars {  // This has turned ’ into ', and a dash into -.
    if char == '-' or is_apostrophe(char) { continue }
    kept.push_char(if char.is_space() { ' ' } else { char })
  }

  kept
}

// People type ´ and ` for one, and ʿ and ʾ are how ع and ء are written in Latin letters.
fn is_apostrophe(folded: Char) -> Bool { folded is '\'' | '´' | '`' | 'ʿ' | 'ʾ' }

pub fn unspaced(text: Str) -> Text { plain(text).replace(" ", "") }

// Whether the plain name has just these letters, once its spaces are skipped.
pub fn is_whole(name: Str, letters: Str) -> Bool {
  runs_on(name, letters) and name.bytes.count(byte => byte != ' ') == letters.size
}

// Whether the word is inside one of the name's words, or begins where one does and runs on into the
// next ones. Both are plain.
pub fn has_word(name: Str, word: Str) -> Bool {
  if name.contains(word) { return true }
  for at in 0..name.size {
    if (at == 0 or name[at - 1] == ' ') and runs_on(name.bytes[at..], word) { return true }
  }

  false
}

// Whether the text begins with the word, once its spaces are skipped.
fn runs_on(text: [u8], word: [u8]) -> Bool {
  var matched = 0
  for byte in text {
    if byte == ' ' { continue }
    if word.get(matched) != byte { break }
    matched += 1
  }

  matched == word.size
}
