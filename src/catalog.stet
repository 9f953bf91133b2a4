// The record of everything that has been found.
import bytes { Bytes }
import unicode
import ./english { after_article, without_end_marks }
import ./senses { Traits }

// The name is the player's word for the thing. The vacuum prints it, and draws nothing from it.
pub data Find { number: Int, name: Text, traits: Traits }

pub type Catalog { pub readonly finds: List<Find> = [] }
  // Numbers run from 1 in order of arrival, so no two finds share one.
  claim every at, find in @finds { find.number == at + 1 }
  // An entry is never changed or removed.
  claim every method { (old @finds).is_prefix_of(@finds) }

pub Catalog is Bytes

pub fn Catalog.new() -> Catalog { Catalog {} }

pub fn Catalog.enter(edit self, name: Str, traits: Traits) -> Find {
  claim @finds == old @finds + [result]
  claim result.name == name and result.traits == traits

  find = Find { number: @finds.size + 1, name, traits }
  @finds.push(find)
  find
}

// Takes a catalog number, or a name or the end of one. Where several finds match, as they all do if
// the reference is empty, it means the latest.
pub fn Catalog.look_up(self, typed: Str) -> Find? {
  references = references_in(typed)
  for reference in references {
    if @finds.last_where(find => reference.is_all_of(find)) is some(found) { return found }
  }

  for reference in references {
    if @finds.last_where(find => reference.is_end_of(find)) is some(found) { return found }
  }

  none
}

// A name is in lower case.
type Reference = anything | number(Int) | name(Text)

// What a player may have meant. It's first taken as typed, since a name may be "Boo!" or "The End".
fn references_in(typed: Str) -> List<Reference> {
  var references = List<Reference>()
  for reading in [typed, without_end_marks(typed)] {
    references.push_unique(Reference.of(reading))
    if after_article(reading.trim_start_chars("\"")) is some(rest) {
      references.push_unique(Reference.of(rest))
    }
  }

  references
}

fn Reference.of(text: Str) -> Reference {
  if text.is_empty() { return :anything }
  if text.trim_prefix("#").to_int() is some(number) { return :number(number) }
  :name(unicode.lower(text.trim_chars("\"")))
}

fn Reference.is_all_of(self, find: Find) -> Bool {
  match self {
    :anything => true
    :number(number) => find.number == number
    :name(name) => unicode.lower(find.name) == name
  }
}

fn Reference.is_end_of(self, find: Find) -> Bool {
  self is :name(name) and unicode.lower(find.name).ends_with(" {name}")
}

// The quotes keep a name such as "largest coin" from reading as the curator's own words.
pub fn Find.tag(self) -> Text { "#{@number} \"{@name}\"" }

test "identical things get numbers of their own" (traits: Traits) {
  var catalog = Catalog.new()
  expect catalog.enter("dime", traits).tag() == `#1 "dime"`
  expect catalog.enter("dime", traits).tag() == `#2 "dime"`
}
