// Collections for the tests of several modules.
import codec
import random
import ./floor_plan { Plan }
import ./household
import ./model { Room }
import ./museum { Museum }
import ./senses { Bulk, Place, Shine, Texture, Traits }

pub fn smooth(size: Bulk, shine: Shine) -> Traits {
  Traits { size, shine, texture: :smooth, location: :sofa }
}

// Generated lists tend to be short and alike, so this makes one that's sure to be reorganized.
pub fn clutter(seed: u32, count: Size) -> List<Traits> {
  var rng = random.new(seed)
  List.filled_by(count, _ => Traits {
    size: Bulk.all[rng.below(Bulk.all.size)],
    shine: Shine.all[rng.below(Shine.all.size)],
    texture: Texture.all[rng.below(Texture.all.size)],
    location: Place.all[rng.below(Place.all.size)],
  })
}

// These differ in few ways, so they have duplicates, ties and features in common.
pub fn lookalikes(seed: u32, count: Size) -> List<Traits> {
  clutter(seed, count).map(traits => Traits {
    ..traits,
    texture: if traits.texture is :soft | :fuzzy { :fuzzy } else { :smooth },
    location: :sofa,
  })
}

// Takes the names of household things, as in "dime, dust bunny".
pub fn familiar(nouns: Str) -> List<Traits> {
  nouns.split_text(", ").map(noun => (household.recognize(noun) else panic("unfamiliar")).traits())
}

pub fn museum_of(things: [Traits]) -> Museum {
  var museum = Museum.new()
  for traits in things { _ = museum.acquire("thing", traits) }
  museum
}

pub fn rooms_of(plan: Plan) -> List<Room> {
  plan.galleries.map(gallery => Room { number: gallery.number, center: gallery.centerpiece.traits })
}

// What the program wrote before it had `undo`, for `drop pen`, `drop screw`, `bet merge` and
// `drop paperclip`.
pub fn first_format_file() -> List<u8> {
  hex = "4d757365756d20556e6465722074686520536f66610a83ac4bd970eef88397170f91c7d8e000018210a1f5b9"
    + "02a102766b8cd90183df30766b69a0497061706572636c69700384905453a218d4fcfac0dbf7c0bb87c09d41"
    + "c04856812ab5a303df30766b69a04370656e0184905453a218d4fcfac0dbf7c0bb87c08764c0646645736372"
    + "65770284905453a218d4fcfac08a6cc011a7c09d41c04856497061706572636c69700384905453a218d4fcfa"
    + "c0dbf7c0bb87c09d41c048569ab536fb"
  codec.from_hex(hex) else panic("it's hex")
}
