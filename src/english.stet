// The parts of a player's English that mean nothing to the vacuum.

// The space is for lines such as "drop sock . . ."
const end_marks = ascii_set(".?! ")

pub fn without_end_marks(text: Str) -> Str { text.trim_end_chars(end_marks) }

// Labels put a name in double quotes, so it can't be allowed to close them.
pub fn unquoted(text: Str) -> Text { text.replace("\"", "") }

// A drop leaves these marks out of a name, so a lookup has to as well.
pub fn unpunctuated(phrase: Str) -> Text { unquoted(phrase).replace(",", " ") }

pub fn is_article(word: Str) -> Bool {
  word.lower_ascii() is "a" | "an" | "the" | "some" | "another"
}

// What follows a leading article, if there is one and anything does.
pub fn after_article(text: Str) -> Str? {
  (first, rest) = text.cut(' ')
  if is_article(first) { rest } else { none }
}
