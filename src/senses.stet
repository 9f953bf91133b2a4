// All that the vacuum can sense of a thing, and how it measures resemblance.

// Sizes and shines are scales, listed from least to most.
pub type Bulk = tiny | small | medium | large | huge
pub type Shine = dull | glossy | shiny | sparkling
pub type Texture = smooth | ridged | rough | spiky | soft | fuzzy | sticky

pub table Place | phrase: Str {
  sofa          | "under the sofa"
  kitchen       | "in the kitchen"
  hallway       | "in the hallway"
  bedroom       | "in the bedroom"
  bathroom      | "in the bathroom"
  desk          | "under the desk"
}

pub data Traits { size: Bulk, shine: Shine, texture: Texture, location: Place }

pub type Sense = size | shine | texture | location

// What one sense reports.
pub type Feature = size(Bulk) | shine(Shine) | texture(Texture) | location(Place)

pub fn Traits.feature(self, sense: Sense) -> Feature {
  match sense {
    :size => :size(@size)
    :shine => :shine(@shine)
    :texture => :texture(@texture)
    :location => :location(@location)
  }
}

pub fn Traits.describe(self) -> Text {
  "{@size.name}, {@shine.name}, {@texture.name}, {@location.phrase}"
}

pub fn Sense.features(self) -> List<Feature> {
  match self {
    :size => Bulk.all.map(size => Feature.size(size))
    :shine => Shine.all.map(shine => Feature.shine(shine))
    :texture => Texture.all.map(texture => Feature.texture(texture))
    :location => Place.all.map(place => Feature.location(place))
  }
}

pub fn Feature.sense(self) -> Sense {
  match self {
    :size(_) => :size
    :shine(_) => :shine
    :texture(_) => :texture
    :location(_) => :location
  }
}

pub fn Feature.word(self) -> Text {
  match self {
    :size(size) => size.name
    :shine(shine) => shine.name
    :texture(texture) => texture.name
    :location(place) => place.name
  }
}

// The points of difference that one sense finds between two things.
pub fn Sense.gap(self, a: Traits, b: Traits) -> Int {
  match self {
    :size => (Int(a.size) - Int(b.size)).abs()
    :shine => (Int(a.shine) - Int(b.shine)).abs()
    :texture => if a.texture == b.texture { 0 } else { 2 }
    :location => if a.location == b.location { 0 } else { 1 }
  }
}

pub const max_difference = 10

pub fn difference(a: Traits, b: Traits) -> Int {
  claim 0 <= result <= max_difference

  // Two things are alike exactly when no sense can tell them apart.
  claim (result == 0) == (a == b)

  Sense.size.gap(a, b) + Sense.shine.gap(a, b) + Sense.texture.gap(a, b) + Sense.location.gap(a, b)
}

pub proof fn resemblance_is_mutual(a: Traits, b: Traits) {
  claim difference(a, b) == difference(b, a)
}
