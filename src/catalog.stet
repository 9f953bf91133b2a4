// The record of everything that has been found.
import unicode
import ./senses { Traits }

// The name is the player's word for the thing. The vacuum prints it, and draws nothing from it.
pub data Find { number: Int, name: Text, traits: Traits }

pub type Catalog { pub readonly finds: List<Find> = [] }
  // Numbers run from 1 in order of arrival, so no two finds share one.
  claim every at, find in @finds { find.number == at + 1 }
  // An entry is never changed or removed.
  claim every method { (old @finds).is_prefix_of(@finds) }

pub fn Catalog.new() -> Catalog { Catalog {} }

pub fn Catalog.enter(edit self, name: Str, traits: Traits) -> Find {
  claim @finds == old @finds + [result]
  claim result.name == name and result.traits == traits

  find = Find { number: @finds.size + 1, name, traits }
  @finds.push(find)
  find
}

// Takes a catalog number, or a name or the end of one. Where several finds match, as they all do if
// the reference is empty, it means the latest.
pub fn Catalog.look_up(self, reference: Str) -> Find? {
  if reference.is_empty() { return @finds.last() }
  if reference.trim_prefix("#").to_int() is some(number) {
    return @finds.first_where(find => find.number == number)
  }

  wanted = unicode.lower(reference.trim_chars("\""))
  @finds.last_where(find => unicode.lower(find.name) == wanted)
    else @finds.last_where(find => unicode.lower(find.name).ends_with(" {wanted}"))
}

// The quotes keep a name such as "largest coin" from reading as the curator's own words.
pub fn Find.tag(self) -> Text { "#{@number} \"{@name}\"" }

test "identical things get numbers of their own" (traits: Traits) {
  var catalog = Catalog.new()
  expect catalog.enter("dime", traits).tag() == `#1 "dime"`
  expect catalog.enter("dime", traits).tag() == `#2 "dime"`
}
