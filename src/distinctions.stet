// Who has earned words like "only", "oldest" and "largest". Labels get such words from here alone.
import ./catalog { Find }
import ./senses { Feature, Sense }

pub type Superlative = oldest | newest | largest | smallest | shiniest | dullest
pub type Distinction = most(Superlative) | only(Feature)

pub const all: List<Distinction> = Superlative.all.map(superlative => Distinction.most(superlative))
  + Sense.all.flat_map(sense => sense.features()).map(feature => Distinction.only(feature))

// What each word means. A find has earned it if it stands out in this way from each other find.
spec fn stands_out(distinction: Distinction, find: Find, other: Find) -> Bool {
  match distinction {
    :most(:oldest) => find.number < other.number
    :most(:newest) => find.number > other.number
    :most(:largest) => Int(find.traits.size) > Int(other.traits.size)
    :most(:smallest) => Int(find.traits.size) < Int(other.traits.size)
    :most(:shiniest) => Int(find.traits.shine) > Int(other.traits.shine)
    :most(:dullest) => Int(find.traits.shine) < Int(other.traits.shine)
    :only(:size(size)) => find.traits.size == size and other.traits.size != size
    :only(:shine(shine)) => find.traits.shine == shine and other.traits.shine != shine
    :only(:texture(texture)) => find.traits.texture == texture and other.traits.texture != texture
    :only(:location(place)) => find.traits.location == place and other.traits.location != place
  }
}

// A find isn't the largest of one.
spec fn has_earned(distinction: Distinction, finds: [Find], at: Int) -> Bool {
  finds.size > 1 and 0 <= at < finds.size and every other in 0..finds.size {
    other == at or stands_out(distinction, finds[at], finds[other])
  }
}

fn Distinction.score(self, find: Find) -> Int {
  match self {
    :most(:oldest) => -find.number
    :most(:newest) => find.number
    :most(:largest) => Int(find.traits.size)
    :most(:smallest) => -Int(find.traits.size)
    :most(:shiniest) => Int(find.traits.shine)
    :most(:dullest) => -Int(find.traits.shine)
    :only(feature) => if find.traits.feature(feature.sense()) == feature { 1 } else { 0 }
  }
}

// The position of the find that has earned this among the others. In a tie, nobody has.
pub fn Distinction.holder(self, finds: [Find]) -> Size? {
  claim if result is some(at) { has_earned(self, finds, at) }
  claim if result is none {
    every at in 0..finds.size { not has_earned(self, finds, at) }
  }

  if finds.size < 2 { return none }

  scores = finds.map(find => @score(find))
  best = try scores.find_max_by(score => score)
  for at, score in scores {
    if at != best and score == scores[best] { return none }
  }

  best
}

fn Distinction.is_held_by(self, find: Find, among: [Find]) -> Bool {
  claim result == any at in 0..among.size { among[at] == find and has_earned(self, among, at) }

  @holder(among) is some(at) and among[at] == find
}

pub fn held_by(find: Find, among: [Find]) -> List<Distinction> {
  claim every distinction in result {
    any at in 0..among.size { among[at] == find and has_earned(distinction, among, at) }
  }

  // No word that it has earned is held back.
  claim every distinction: Distinction {
    every at in 0..among.size {
      if among[at] == find and has_earned(distinction, among, at) { result.has(distinction) }
    }
  }

  prove every distinction: Distinction { all.has(distinction) }
  all.filter(distinction => distinction.is_held_by(find, among))
}

pub fn Distinction.phrase(self) -> Text {
  match self {
    :most(superlative) => "the {superlative.name} piece"
    :only(:location(place)) => "the only {place.name} find"
    :only(feature) => "the only {feature.word()} piece"
  }
}
