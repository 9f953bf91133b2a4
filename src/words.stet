// Cuts a description into words and commas, and says what kind of word each one is.
import unicode
import ./english { is_article, unquoted }
import ./senses { Feature, Place, Sense }

// A word borrows its text, so that the lists of a very long line are cheap to copy.
pub type Word { pub readonly kind: Kind, typed: Str, is_unquoted: Bool = false }

pub type Kind =
  | adjective(Feature)  // a size, a shine or a texture
  | place(Place)
  | floor  // "Floor" and "room" are places too, but they don't say which.
  | room
  | preposition(Strength)
  | the
  | article  // any other article
  | my
  | owner  // any other owner, such as "her" or "cat's"
  | conjunction
  | of
  | next  // the first half of "next to" or "close to"
  | to
  | comma
  | unknown

// Every preposition can lead to a place. Its strength is how readily it also ends a name.
pub type Strength =
  | strong  // With "the", it does even if the place is unknown: "penny in the garage".
  | weak    // It's common in names, so the place must be known: "letter from the bank" is all name.
  | faint   // It never does, and the vacuum doesn't understand it among the details.

table kind_of_small_word(word: Str) -> Kind? {
  "in" or "on" or "under" or "beneath"  => :preposition(:strong)
  "behind" or "by" or "near"            => :preposition(:strong)
  "into" or "inside" or "onto" or "off" => :preposition(:weak)
  "underneath" or "below" or "beside"   => :preposition(:weak)
  "at" or "from"                        => :preposition(:weak)
  "above" or "over" or "atop" or "upon" => :preposition(:faint)
  "against" or "around" or "between"    => :preposition(:faint)
  "outside" or "within" or "alongside"  => :preposition(:faint)
  "across" or "opposite"                => :preposition(:faint)
  "floor"                               => :floor
  "room"                                => :room
  "my"                                  => :my
  "your" or "his" or "her"              => :owner
  "our" or "their"                      => :owner
  "and"                                 => :conjunction
  "next" or "close"                     => :next
  "to"                                  => :to
  "of"                                  => :of
  else                                  => none
}

table synonym(word: Str) -> Feature? {
  "teeny" or "minuscule"           => :size(:tiny)
  "little"                         => :size(:small)
  "big"                            => :size(:large)
  "giant" or "enormous"            => :size(:huge)
  "matte" or "dusty" or "rusty"    => :shine(:dull)
  "polished" or "gleaming"         => :shine(:shiny)
  "sparkly" or "glittery"          => :shine(:sparkling)
  "grooved" or "bumpy"             => :texture(:ridged)
  "gritty" or "scratchy"           => :texture(:rough)
  "sharp" or "pointy" or "prickly" => :texture(:spiky)
  "squishy"                        => :texture(:soft)
  "furry" or "fluffy" or "hairy"   => :texture(:fuzzy)
  "gooey"                          => :texture(:sticky)
  "couch" or "living" or "lounge"  => :location(:sofa)
  "fridge"                         => :location(:kitchen)
  "hall"                           => :location(:hallway)
  "bed"                            => :location(:bedroom)
  "bath"                           => :location(:bathroom)
  "office" or "study"              => :location(:desk)
  else                             => none
}

const features_by_word: Map<Text, Feature> =
  Map.of(Sense.all.flat_map(sense => sense.features()), feature => (feature.word(), feature))

fn kind_of(word: Str) -> Kind {
  lower = word.lower_ascii()
  if (features_by_word.get(lower) else synonym(lower)) is some(feature) {
    return if feature is :location(place) { :place(place) } else { :adjective(feature) }
  }

  if kind_of_small_word(lower) is some(kind) { return kind }
  if is_article(lower) {
    return if lower == "the" { :the } else { :article }
  }

  if lower.ends_with("'s") or lower.ends_with("’s") { :owner } else { :unknown }
}

// Two words take their kind from a neighbor, though they keep their spelling.
fn in_context(take words: List<Word>) -> List<Word> {
  for at in 1..words.size {
    // "In my bed" reads as "in the bed" does, while "letter from my aunt" is all name.
    if words[at].is_place() and words[at - 1].kind is :my { words[at - 1].kind = :the }

    // "Next to the desk" says where a thing is, while "key to the desk" doesn't.
    if words[at].kind is :to and words[at - 1].kind is :next {
      words[at].kind = :preposition(:faint)
    }
  }

  words
}

// A word that has a double quote in it is unknown, until `without_quotes` has read it again.
pub fn words_in(text: Str) -> List<Word> {
  var words = List<Word>()
  for part in text.split(',') {
    for typed in unicode.words(part) { words.push(Word { kind: kind_of(typed), typed }) }
    words.push(Word { kind: :comma, typed: "," })
  }

  _ = words.pop()  // No comma follows the last part.
  in_context(words)
}

pub fn without_quotes(words: [Word]) -> List<Word> {
  in_context(words.filter_map(word => word.without_quotes()))
}

pub fn without_commas(take words: List<Word>) -> List<Word> {
  words.retain(word => not word.is_comma())
  in_context(words)
}

fn Word.without_quotes(self) -> Word? {
  if not @typed.has('"') { return self }
  text = unquoted(@typed)
  if text.is_empty() {
    none
  } else {
    Word { kind: kind_of(text), typed: @typed, is_unquoted: true }
  }
}

// As it was typed, but for any double quotes that `without_quotes` has left out.
pub fn Word.text(self) -> Text {
  if @is_unquoted { unquoted(@typed) } else { @typed }
}

pub fn Word.feature(self) -> Feature? {
  match @kind {
    :adjective(feature) => feature
    :place(place) => :location(place)
    else => none
  }
}

pub fn Word.is_comma(self) -> Bool { @kind is :comma }
pub fn Word.is_adjective(self) -> Bool { @kind is :adjective(_) }
pub fn Word.is_place(self) -> Bool { @kind is :place(_) }
pub fn Word.is_article(self) -> Bool { @kind is :the | :article }
pub fn Word.is_owner(self) -> Bool { @kind is :my | :owner }
pub fn Word.can_end_name(self) -> Bool { @kind is :preposition(:strong | :weak) }

// Among the details, these words are understood but add nothing.
pub fn Word.is_filler(self) -> Bool {
  @is_article() or @can_end_name() or @kind is :conjunction | :floor | :room
}

// A noun is still to come after each word of "the cat's big and fluffy".
pub fn Word.awaits_noun(self) -> Bool {
  @is_adjective() or @is_article() or @is_owner() or @kind is :conjunction
}
