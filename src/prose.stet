// Small helpers for writing to the player.
import unicode
import unicode/wrapping

const columns = 79

// An indented paragraph is an item of a list, so its later rows are indented further.
pub fn wrap(paragraph: Str) -> List<Text> {
  if unicode.display_width(paragraph) <= columns { return [paragraph] }

  body = paragraph.trim_start()
  indent = paragraph.size - body.size
  hanging = if indent == 0 { 0 } else { indent + 2 }
  rows = wrapping.at_spaces(body, F64(columns - hanging), word => F64(unicode.display_width(word)))
  List.filled_by(rows.size, at => " ".repeat(if at == 0 { indent } else { hanging }) + rows[at])
}

expect wrap("  two   columns") == ["  two   columns"]
expect wrap("  {"a".repeat(75)} bb") == ["  {"a".repeat(75)}", "    bb"]

// Other tests read what's said before it's wrapped, so this must lose no word such as "no".
test "wrapping keeps every word, in order" (lengths: List<u8>, is_indented: Bool) {
  words = List.filled_by(lengths.size, at => "{at}{"é".repeat(lengths[at] % 40)}")
  rows = wrap("{if is_indented { "  " } else { "" }}{words.join(" ")}")
  expect rows.map(row => "{row.trim()}").join(" ") == words.join(" ")
  expect rows.all(row => row.char_count() <= 79)
}

pub fn listed(items: [Text], conjunction: Str = "and") -> Text {
  last = items.last() else return "nothing"
  if items.size == 1 { last } else { "{items[..items.size - 1].join(", ")} {conjunction} {last}" }
}

test listed {
  ["a"]           => "a"
  ["a", "b"]      => "a and b"
  ["a", "b", "c"] => "a, b and c"
}

pub fn points(count: Int) -> Text { count.with_noun("point", "points") }
