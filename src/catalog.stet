// The record of everything that has been found.
import bytes { Bytes }
import unicode
import ./english { after_article, unpunctuated, without_end_marks }
import ./senses { Traits }

// The name is the player's word for the thing. The vacuum prints it, and draws nothing from it.
pub data Find { number: Int, name: Text, traits: Traits }

pub type Catalog {
  pub readonly finds: List<Find> = [],
  // How many finds have been taken back. Their numbers stay used up.
  pub readonly withdrawn: Size = 0,
}
  // Numbers rise from 1 in order of arrival, so no two finds share one.
  claim every find in @finds { 1 <= find.number <= @finds.size + @withdrawn }
  claim every at in 1..@finds.size { @finds[at - 1].number < @finds[at].number }
  // An entry is never changed, and only a catalog that's `rewound` lacks one.
  claim every method { (old @finds).is_prefix_of(@finds) }

pub Catalog is Bytes

pub fn Catalog.new() -> Catalog { Catalog {} }

pub proof fn no_two_finds_share_a_number(catalog: Catalog, earlier: Size, later: Size) {
  require earlier < later < catalog.finds.size
  claim catalog.finds[earlier].number < catalog.finds[later].number

  if earlier < later - 1 { no_two_finds_share_a_number(catalog, earlier, later - 1) }
}

// The highest number that any find has had.
pub fn Catalog.last_number(self) -> Int { @finds.size + @withdrawn }

pub fn Catalog.enter(edit self, name: Str, traits: Traits) -> Find {
  claim @finds == old @finds + [result]
  claim result.name == name and result.traits == traits
  claim result.number == (old self).last_number() + 1 and @last_number() == result.number

  find = Find { number: @last_number() + 1, name, traits }
  @finds.push(find)
  find
}

// This catalog with just its first `pieces` finds.
pub fn Catalog.rewound(self, pieces: Size) -> Catalog {
  require pieces <= @finds.size
  claim result.finds == @finds[..pieces] and result.last_number() == @last_number()

  Catalog { finds: copy @finds[..pieces], withdrawn: @last_number() - pieces }
}

// Takes a catalog number, or a name or the end of one. Where several finds match, as they all do if
// the reference is empty, it means the latest.
pub fn Catalog.look_up(self, typed: Str) -> Find? {
  references = references_in(typed)
  for reference in references {
    if @finds.last_where(find => reference.is_all_of(find)) is some(found) { return found }
  }

  for reference in references {
    if @finds.last_where(find => reference.is_end_of(find)) is some(found) { return found }
  }

  none
}

// A name is spelled as a drop would enter it, but in lower case.
type Reference = anything | number(Int) | name(Text)

// What a player may have meant. It's first taken as typed, since a name may be "Boo!" or "The End".
fn references_in(typed: Str) -> List<Reference> {
  var references = List<Reference>()
  for reading in [typed, without_end_marks(typed)] {
    for reference in meanings_of(reading) { references.push_unique(reference) }
  }

  references
}

fn meanings_of(text: Str) -> List<Reference> {
  if text.is_empty() { return [:anything] }
  if number_in(text) is some(number) { return [:number(number)] }

  name = unicode.lower(unicode.words(unpunctuated(text)).join(" "))
  var meanings: List<Reference> = [:name(name)]
  if after_article(name) is some(rest) { meanings.push(:name(rest)) }
  if after_article(text) is some(rest) and number_in(rest) is some(number) {
    meanings.push(:number(number))
  }

  meanings
}

fn number_in(text: Str) -> Int? { text.trim_prefix("#").to_int() }

fn Reference.is_all_of(self, find: Find) -> Bool {
  match self {
    :anything => true
    :number(number) => find.number == number
    :name(name) => unicode.lower(find.name) == name
  }
}

fn Reference.is_end_of(self, find: Find) -> Bool {
  self is :name(name) and unicode.lower(find.name).ends_with(" {name}")
}

// The quotes keep a name such as "largest coin" from reading as the curator's own words.
pub fn Find.tag(self) -> Text { "#{@number} \"{@name}\"" }

test "identical things get numbers of their own" (traits: Traits) {
  var catalog = Catalog.new()
  expect catalog.enter("dime", traits).tag() == `#1 "dime"`
  expect catalog.enter("dime", traits).tag() == `#2 "dime"`
}

test "a find that's taken back takes its number with it" (traits: Traits) {
  var catalog = Catalog.new()
  for name in ["dime", "sock", "pen"] { _ = catalog.enter(name, traits) }
  catalog = catalog.rewound(1)
  expect catalog.enter("sock", traits).number == 4
  expect catalog.look_up("2") is none and catalog.look_up("4")?.name == "sock"
}
