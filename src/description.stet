// Reads what a player says of a thing, as in "a sticky penny in the kitchen" or "kazoo: big,
// shiny".
import unicode
import ./english { is_article, is_possessive, unpunctuated }
import ./household
import ./senses { Bulk, Feature, Place, Sense, Shine, Texture, Traits }

// A thing that may be only partly described.
pub data Description {
  name: Text,
  size: Bulk? = none,
  shine: Shine? = none,
  texture: Texture? = none,
  location: Place? = none,
}

pub type Confusion =
  | no_name
  | unknown_word(Text)
  | contradiction(Feature, Feature)
  | adjective_on_place(Text)

pub fn Description.traits(self) -> Traits? {
  Traits { size: try @size, shine: try @shine, texture: try @texture, location: try @location }
}

pub fn Description.first_missing(self) -> Sense? {
  if @size is none { return :size }
  if @shine is none { return :shine }
  if @texture is none { return :texture }
  if @location is none { return :location }
  none
}

fn Description.set(edit self, feature: Feature) {
  match feature {
    :size(size) => @size = size
    :shine(shine) => @shine = shine
    :texture(texture) => @texture = texture
    :location(place) => @location = place
  }
}

table synonym(word: Str) -> Feature? {
  "teeny" or "minuscule"           => :size(:tiny)
  "little"                         => :size(:small)
  "big"                            => :size(:large)
  "giant" or "enormous"            => :size(:huge)
  "matte" or "dusty" or "rusty"    => :shine(:dull)
  "polished" or "gleaming"         => :shine(:shiny)
  "sparkly" or "glittery"          => :shine(:sparkling)
  "grooved" or "bumpy"             => :texture(:ridged)
  "gritty" or "scratchy"           => :texture(:rough)
  "sharp" or "pointy" or "prickly" => :texture(:spiky)
  "squishy"                        => :texture(:soft)
  "furry" or "fluffy" or "hairy"   => :texture(:fuzzy)
  "gooey"                          => :texture(:sticky)
  "couch" or "living" or "lounge"  => :location(:sofa)
  "fridge"                         => :location(:kitchen)
  "hall"                           => :location(:hallway)
  "bed"                            => :location(:bedroom)
  "bath"                           => :location(:bathroom)
  "office" or "study"              => :location(:desk)
  else                             => none
}

fn feature_of(word: Str) -> Feature? {
  lower = word.lower_ascii()
  for sense in Sense.all {
    for feature in sense.features() {
      if feature.word() == lower { return feature }
    }
  }

  synonym(lower)
}

// With "the", these end a name even if the place is unknown. The other prepositions don't, since
// they're common in names such as "letter from the bank".
fn is_plainly_about_place(word: Str) -> Bool {
  word.lower_ascii() is "in" | "on" | "under" | "beneath" | "behind" | "by" | "near"
}

fn is_preposition(word: Str) -> Bool {
  is_plainly_about_place(word)
    or word.lower_ascii() is "into" | "inside" | "onto" | "off" | "underneath" | "below" | "beside"
      | "at" | "from"
}

fn is_filler(word: Str) -> Bool {
  is_article(word) or is_preposition(word) or word.lower_ascii() is "and" | "room" | "floor"
}

// "My" counts as "the" only before a known place, so "letter from my aunt" is all name.
fn with_my_as_the(take words: List<Str>) -> List<Str> {
  for at in 1..words.size {
    if words[at - 1].equals_no_case_ascii("my") and is_place(words[at]) { words[at - 1] = "the" }
  }

  words
}

// Adds details such as "tiny and shiny, under the sofa". If any is unclear, none is added.
pub fn Description.add_details(edit self, details: Str) {
  check_places(details)
  @add_features(details)
}

fn Description.add_features(edit self, details: Str) {
  spaced = details.replace(",", " ")
  var features = List<Feature>()
  for word in with_my_as_the(unicode.words(spaced)).filter(word => not is_filler(word)) {
    feature = feature_of(word) else fail Confusion.unknown_word(word)
    for earlier in features {
      if earlier.sense() == feature.sense() and earlier != feature {
        fail Confusion.contradiction(earlier, feature)
      }
    }

    features.push_unique(feature)
  }

  for feature in features { @set(feature) }
}

fn is_place(word: Str) -> Bool { feature_of(word) is some(:location(_)) }

fn is_adjective(word: Str) -> Bool { feature_of(word) is not none and not is_place(word) }

// An adjective after one of these is still part of the name, as in "my big fluffy bed".
fn awaits_noun(word: Str) -> Bool {
  is_adjective(word) or is_article(word) or is_possessive(word) or word.lower_ascii() == "and"
}

// How many of these words are the name. `marked` is the rest of the line, from any colon or comma
// on. Details begin at a preposition or, if there's no colon, at an adjective that follows a noun.
// They don't begin at a bare place, since that may end a name such as "toy sofa".
fn name_size(words: [Str], marked: Str) -> Size {
  has_colon = marked.starts_with(":")
  if has_colon and unicode.words(marked.replace(":", " ").replace(",", " ")).any(is_place) {
    return words.size
  }

  last_other =
    words.find_last_where(word => feature_of(word) is none and not is_filler(word)) else 0
  for at in 1..words.size {
    is_rest_understood = at > last_other
    if is_preposition(words[at]) and words.get(at + 1) is some(next) {
      if is_rest_understood and not is_adjective(next) { return at }
      if is_plainly_about_place(words[at]) and next.lower_ascii() == "the" { return at }
    }

    follows_noun = is_adjective(words[at]) and not awaits_noun(words[at - 1])
    if is_rest_understood and follows_noun and not has_colon { return at }
  }

  words.size
}

fn words_after_article(phrase: Str) -> List<Str> {
  var words = unicode.words(phrase)
  if words is [first, ..] and is_article(first) { _ = words.remove(0) }
  words
}

// The position of the first word that can't be in a list such as "big and shiny".
fn end_of_adjectives(words: [Str]) -> Size? {
  words.find_where(word => not is_adjective(word) and word.lower_ascii() != "and")
}

// An article or an owner may come first, as in "my cat's big".
fn is_only_adjectives(text: Str) -> Bool {
  phrase = unpunctuated(text)
  words = words_after_article(phrase)
  first = words.find_where(word => not is_possessive(word)) else return false
  is_adjective(words[first]) and end_of_adjectives(words[first..]) is none
}

fn is_full_description(details: Str) -> Bool {
  var description = Description { name: "" }
  description.add_features(details) catch _ { return false }
  description.traits() is not none
}

// How many bytes come before the colon or comma that ends the name's phrase. Commas between the
// adjectives that lead up to a noun don't end it, as in "big, shiny penny". A place may be that
// noun, as in "big, soft sofa", but not if it completes a description: "giant, huge dull soft
// sofa".
fn phrase_size(text: Str) -> Size {
  (before_colon, _) = text.cut(':')
  (start, some(rest)) = before_colon.cut(',') else return before_colon.size
  if not is_only_adjectives(start) or is_full_description(rest) { return start.size }

  var size = start.size
  for part in rest.split(',') {
    size += 1 + part.size
    phrase = unpunctuated(part)
    words = with_my_as_the(unicode.words(phrase))
    at = end_of_adjectives(words) else continue
    is_noun = not is_article(words[at]) and not is_preposition(words[at])
    return if is_noun and at > 0 and is_adjective(words[at - 1]) { size } else { start.size }
  }

  start.size
}

// Beyond the prepositions that can end a name, these also say where a thing is.
fn leads_to_place(word: Str) -> Bool {
  is_preposition(word)
    or word.lower_ascii() is "above" | "over" | "atop" | "upon" | "against" | "around" | "between"
      | "outside" | "within" | "alongside" | "across" | "opposite"
}

fn is_place_noun(word: Str) -> Bool { is_place(word) or word.lower_ascii() is "floor" | "room" }

fn may_be_noun(word: Str) -> Bool {
  not awaits_noun(word) and word.lower_ascii() is not "," | "of"
}

// `phrase` runs from one preposition to the next, and each of its commas is a word.
fn adjective_on_place(phrase: [Str]) -> Str? {
  first = try phrase.find_where(is_adjective)
  place = first + try phrase[first..].find_where(is_place_noun)

  // The preposition leads nowhere, as in "clip on, big", or has arrived: "under the sofa, big".
  if phrase[0] == "," { return none }
  if phrase[..first].find_where(is_place_noun) is some(reached)
      and phrase[reached..first].any(word => word.lower_ascii() is "," | "floor") {
    return none
  }

  // Or it leads to another noun, and the place is a detail: "in a bottle, big, sofa" or "in a
  // bottle big shiny smooth sofa". With less to go on, that noun may be the "old" of "old big bed".
  if phrase[..place].find_last_where(may_be_noun) is some(noun) {
    details = phrase[noun + 1..=place]
    if phrase[..place].last_where(word => not is_article(word)) == "," { return none }
    if (details[0] == "," or is_adjective(details[0])) and is_full_description(details.join(" ")) {
      return none
    }
  }

  phrase[first]
}

// Fails at a phrase such as "under the big sofa", whose adjective would be given to the thing.
fn check_places(text: Str) {
  spaced = text.replace("\"", "").replace(",", " , ").replace(":", " , ")
  var words = with_my_as_the(unicode.words(spaced))
  for at in 1..words.size {
    is_near = words[at - 1].lower_ascii() is "next" | "close"
    if is_near and words[at].equals_no_case_ascii("to") { words[at] = "by" }
  }

  for phrase in words.split_where(leads_to_place)[1..] {
    if adjective_on_place(phrase) is some(adjective) {
      fail Confusion.adjective_on_place(adjective)
    }
  }
}

// A familiar name gives the usual traits. Its adjectives override those, and details override both.
pub fn parse(text: Str) -> Description {
  mark = phrase_size(text)
  phrase = unpunctuated(text[..mark])
  words = words_after_article(phrase)
  if words.is_empty() { fail Confusion.no_name }

  details = text[mark..].replace(":", " ")
  (before_colon, after_colon) = text.cut(':')
  check_places(after_colon else "")
  check_places(before_colon) catch confusion {
    is_all_name = mark == before_colon.size and is_full_description(details)
    if not is_all_name { fail confusion }
  }

  name_end = name_size(with_my_as_the(words), text[mark..])
  var description = Description { name: words[..name_end].join(" ") }
  if household.recognize(description.name) is some(thing) {
    for sense in Sense.all { description.set(thing.traits().feature(sense)) }
  }

  for word in words[..name_end] {
    if feature_of(word) is some(feature) and feature is not :location(_) {
      description.set(feature)
    }
  }

  description.add_features(words[name_end..].join(" ") + details)
  description
}
