// The record of everything that has been found.
import ./senses { Traits }

// The name is the player's word for the thing. The vacuum prints it, and draws nothing from it.
pub data Find { number: Int, name: Text, traits: Traits }

pub type Catalog { pub readonly finds: List<Find> = [] }
  // Numbers run from 1 in order of arrival, so no two finds share one.
  claim every at, find in @finds { find.number == at + 1 }
  // An entry is never changed or removed.
  claim every method { (old @finds).is_prefix_of(@finds) }

pub fn Catalog.new() -> Catalog { Catalog {} }

pub fn Catalog.enter(edit self, name: Str, traits: Traits) -> Find {
  claim @finds == old @finds + [result]
  claim result.name == name and result.traits == traits

  find = Find { number: @finds.size + 1, name, traits }
  @finds.push(find)
  find
}

// The quotes keep a name such as "largest coin" from reading as the curator's own words.
pub fn Find.tag(self) -> Text { "#{@number} \"{@name}\"" }

test "identical things get numbers of their own" (traits: Traits) {
  var catalog = Catalog.new()
  expect catalog.enter("dime", traits).tag() == `#1 "dime"`
  expect catalog.enter("dime", traits).tag() == `#2 "dime"`
}
