// The parts of a player's English that mean nothing to the vacuum.

// The space is for lines such as "drop sock . . ."
const end_marks = ascii_set(".?! ")

pub fn without_end_marks(text: Str) -> Str { text.trim_end_chars(end_marks) }
