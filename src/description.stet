// Reads what a player says of a thing, as in "a sticky penny in the kitchen" or "kazoo: big,
// shiny". A line has three parts, and only the first is required:
//
//     a big, shiny penny   in the kitchen   : smooth
//     name                 details          more details, after a colon or a comma
//
// The first two have no mark between them, and together they're called the opening.
import ./english
import ./household
import ./senses { Bulk, Feature, Place, Sense, Shine, Texture, Traits }
import ./words { Word, without_commas, without_quotes, words_in }

// A thing that may be only partly described.
pub data Description {
  name: Text,
  size: Bulk? = none,
  shine: Shine? = none,
  texture: Texture? = none,
  location: Place? = none,
}

pub type Confusion =
  | no_name
  | unknown_word(Text)
  | contradiction(Feature, Feature)
  | adjective_on_place(Text)

pub fn Description.traits(self) -> Traits? {
  Traits { size: try @size, shine: try @shine, texture: try @texture, location: try @location }
}

pub fn Description.first_missing(self) -> Sense? {
  if @size is none { return :size }
  if @shine is none { return :shine }
  if @texture is none { return :texture }
  if @location is none { return :location }
  none
}

fn Description.set(edit self, feature: Feature) {
  match feature {
    :size(size) => @size = size
    :shine(shine) => @shine = shine
    :texture(texture) => @texture = texture
    :location(place) => @location = place
  }
}

// A familiar name gives the usual traits. Its adjectives override those, and details override both.
pub fn parse(text: Str) -> Description {
  (head, tail) = text.cut(':')
  before_colon = words_in(head)
  after_colon = words_in(colons_as_commas(tail else ""))

  opening_end = opening_size(before_colon)
  opening = without_commas(without_quotes(before_colon[..opening_end]))
  phrase = after_article(opening)
  if phrase.is_empty() { fail Confusion.no_name }

  // A colon can show that what comes before it is all name, as in "jack in the big bed: ...".
  ends_at_colon = tail is not none and opening_end == before_colon.size
  check_places(after_colon)
  if not (ends_at_colon and is_full_description(after_colon)) { check_places(before_colon) }
  is_all_name = ends_at_colon and after_colon.any(word => word.is_place())
  name_end = if is_all_name { phrase.size } else { name_size(phrase, ends_at_colon) }

  var description = suggested_by(phrase[..name_end])
  description.add_details(phrase[name_end..] + before_colon[opening_end..] + after_colon)
  description
}

// Takes in an answer such as "tiny and shiny, under the sofa". If any of it is unclear, nothing is
// added. An answer has no name for a colon to end, so "tiny:" is an unknown word.
pub fn Description.add_answer(edit self, answer: Str) {
  check_places(words_in(colons_as_commas(answer)))
  @add_details(words_in(answer))
}

fn colons_as_commas(text: Str) -> Text { text.replace(":", ",") }

// This goes by spelling, since the "my" of "my desk lamp" stays in the name.
fn after_article(phrase: [Word]) -> [Word] {
  if phrase is [first, ..] and english.is_article(first.text()) { phrase[1..] } else { phrase }
}

// Where the opening ends

// The opening ends at the first comma, unless that's between adjectives that lead up to a noun, as
// in "big, shiny penny". A place may be that noun, as in "big, soft sofa", but not if it completes
// a description: "giant, huge dull soft sofa".
fn opening_size(line: [Word]) -> Size {
  first_comma = line.find_where(word => word.is_comma()) else return line.size
  rest = line[first_comma + 1..]
  if not is_only_adjectives(without_quotes(line[..first_comma])) or is_full_description(rest) {
    return first_comma
  }

  var size = first_comma
  for part in rest.split_where(word => word.is_comma()) {
    size += 1 + part.size
    phrase = without_quotes(part)
    at = end_of_adjectives(phrase) else continue
    is_noun = not phrase[at].is_article() and not phrase[at].can_end_name()
    return if is_noun and at > 0 and phrase[at - 1].is_adjective() { size } else { first_comma }
  }

  first_comma
}

// An article or an owner may come first, as in "my cat's big".
fn is_only_adjectives(start: [Word]) -> Bool {
  phrase = after_article(start)
  first = phrase.find_where(word => not word.is_owner()) else return false
  phrase[first].is_adjective() and end_of_adjectives(phrase[first..]) is none
}

// The position of the first word that can't be in a list such as "big and shiny".
fn end_of_adjectives(phrase: [Word]) -> Size? {
  phrase.find_where(word => word.kind is not :adjective(_) | :conjunction)
}

// Where the name ends

// Details begin at a preposition or, if there's no colon, at an adjective that follows a noun. They
// don't begin at a bare place, since that may end a name such as "toy sofa".
fn name_size(phrase: [Word], ends_at_colon: Bool) -> Size {
  last_other = phrase.find_last_where(word => not is_detail(word)) else 0
  for at in 1..phrase.size {
    is_rest_understood = at > last_other
    if phrase[at].can_end_name() and phrase.get(at + 1) is some(next) {
      if is_rest_understood and not next.is_adjective() { return at }
      if phrase[at].kind is :preposition(:strong) and next.kind is :the { return at }
    }

    follows_noun = phrase[at].is_adjective() and not phrase[at - 1].awaits_noun()
    if is_rest_understood and follows_noun and not ends_at_colon { return at }
  }

  phrase.size
}

// What the name and the details say

fn suggested_by(name: [Word]) -> Description {
  var description = Description { name: name.map(word => word.text()).join(" ") }
  if household.recognize(description.name) is some(thing) {
    for sense in Sense.all { description.set(thing.traits().feature(sense)) }
  }

  for word in name {
    if word.kind is :adjective(feature) { description.set(feature) }
  }

  description
}

fn Description.add_details(edit self, details: [Word]) {
  for feature in features_in(details) { @set(feature) }
}

fn is_full_description(details: [Word]) -> Bool {
  features = features_in(details) catch _ { return false }
  features.size == Sense.all.size
}

fn is_detail(word: Word) -> Bool { word.feature() is not none or word.is_filler() }

// At most one for each sense.
fn features_in(details: [Word]) -> List<Feature> {
  var features = List<Feature>()
  for word in without_commas(details) {
    if word.is_filler() { continue }
    feature = word.feature() else fail Confusion.unknown_word(word.text())
    for earlier in features {
      if earlier.sense() == feature.sense() and earlier != feature {
        fail Confusion.contradiction(earlier, feature)
      }
    }

    features.push_unique(feature)
  }

  features
}

// Adjectives on places

// Fails at a phrase such as "under the big sofa", whose adjective would be given to the thing.
fn check_places(line: [Word]) {
  unquoted = without_quotes(line)
  for phrase in unquoted.split_where(word => word.kind is :preposition(_))[1..] {
    if adjective_on_place(phrase) is some(adjective) {
      fail Confusion.adjective_on_place(adjective)
    }
  }
}

// `phrase` runs from one preposition to the next.
fn adjective_on_place(phrase: [Word]) -> Text? {
  adjective = try phrase.find_where(word => word.is_adjective())
  place = adjective + try phrase[adjective..].find_where(is_any_place)
  if has_stopped(phrase[..adjective]) or leads_to_other_noun(phrase[..=place]) { return none }
  phrase[adjective].text()
}

// Whether the preposition before these words leads nowhere, as in "clip on, big", or has already
// reached its place, as in "under the sofa, big" and "on the floor big".
fn has_stopped(start: [Word]) -> Bool {
  if start is [first, ..] and first.is_comma() { return true }
  reached = start.find_where(is_any_place) else return false
  start[reached..].any(word => word.kind is :comma | :floor)
}

// Whether the place that ends this phrase is only a detail, as in "a bottle, big, sofa" or "a
// bottle big shiny smooth sofa". With less to go on, the vacuum can't tell "bottle" from the "old"
// of "my old big bed".
fn leads_to_other_noun(phrase: [Word]) -> Bool {
  before_place = phrase[..phrase.size - 1]
  noun = before_place.find_last_where(may_be_noun) else return false
  if before_place.last_where(word => not word.is_article())?.kind == :comma { return true }

  details = phrase[noun + 1..]
  details[0].kind is :comma | :adjective(_) and is_full_description(details)
}

fn is_any_place(word: Word) -> Bool { word.kind is :place(_) | :floor | :room }

fn may_be_noun(word: Word) -> Bool { not word.awaits_noun() and word.kind is not :comma | :of }
