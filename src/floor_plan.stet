// The galleries, and the one rule that says which of them shows a find. Placements aren't stored,
// so they can't fall behind a reorganization.
import bytes { Bytes }
import ./catalog { Find }
import ./senses { Traits, difference }

pub data Gallery { number: Int, centerpiece: Find }

pub fn Gallery.distance(self, traits: Traits) -> Int {
  // It's the count that the player is told of, and nothing but the four senses goes into it.
  claim result
    == (Int(traits.size) - Int(@centerpiece.traits.size)).abs()
      + (Int(traits.shine) - Int(@centerpiece.traits.shine)).abs()
      + (if traits.texture != @centerpiece.traits.texture { 2 } else { 0 })
      + (if traits.location != @centerpiece.traits.location { 1 } else { 0 })

  difference(@centerpiece.traits, traits)
}

pub type Plan { pub readonly galleries: List<Gallery> = [], pub readonly opened: Int = 0 }
  claim every method { reuses_no_number(old self, self) }
  claim every gallery in @galleries { gallery.number <= @opened }
  // The vacuum can tell any two centerpieces apart.
  // allow(slow-guard): there are only 840 kinds of thing, so a longer list soon fails this.
  claim every j in 0..@galleries.size {
    every i in 0..j {
      @galleries[i].centerpiece.traits != @galleries[j].centerpiece.traits
    }
  }
  // Galleries are in the order that they opened.
  // allow(slow-guard): the claim above leaves at most 840 galleries.
  claim every j in 0..@galleries.size {
    every i in 0..j { @galleries[i].number < @galleries[j].number }
  }

pub Plan is Bytes

// A closed gallery's number isn't used again, since a new one's is above all that came before.
pub spec fn reuses_no_number(before: Plan, after: Plan) -> Bool {
  after.opened >= before.opened and every gallery in after.galleries {
    gallery.number > before.opened or any was in before.galleries { was.number == gallery.number }
  }
}

pub fn Plan.new() -> Plan { Plan {} }

// The position of the open gallery that a player calls "2" or "Gallery 2".
pub fn Plan.look_up(self, reference: Str) -> Size? {
  number = try reference.lower_ascii().trim_prefix("gallery ").to_int()
  @galleries.find_where(gallery => gallery.number == number)
}

pub fn Plan.has_centerpiece_like(self, traits: Traits) -> Bool {
  @galleries.any(gallery => gallery.centerpiece.traits == traits)
}

// The position of the gallery where such a thing belongs.
pub fn Plan.home(self, traits: Traits) -> Size {
  require not @galleries.is_empty()
  claim result < @galleries.size

  // No centerpiece resembles it more, and a tie goes to the gallery that opened first.
  claim every other in @galleries {
    @galleries[result].distance(traits) <= other.distance(traits)
  }

  claim every at in 0..result {
    @galleries[result].distance(traits) < @galleries[at].distance(traits)
  }

  @galleries.find_min_by(gallery => gallery.distance(traits)) else panic("there is a gallery")
}

pub fn Plan.gallery_of(self, find: Find) -> read Gallery {
  require not @galleries.is_empty()
  claim never panics
  claim result == @galleries[@home(find.traits)]

  @galleries[@home(find.traits)]
}

// The finds that the gallery at this position shows, in catalog order.
pub fn Plan.exhibits(self, at: Size, finds: [Find]) -> List<Find> {
  require at < @galleries.size

  // Nothing is shown that isn't in the collection, or more often than it's there.
  claim every find in result {
    finds.has(find) and result.count_of(find) == finds.count_of(find)
  }

  finds.filter(find => @home(find.traits) == at)
}

pub proof fn each_find_is_in_exactly_one_gallery(
  plan: Plan,
  finds: List<Find>,
  find: Find,
  at: Size,
) {
  require finds.has(find), at < plan.galleries.size
  claim plan.home(find.traits) < plan.galleries.size
  claim plan.exhibits(at, finds).has(find) == (at == plan.home(find.traits))
}

pub proof fn each_gallery_shows_its_own_centerpiece(plan: Plan, at: Size) {
  require at < plan.galleries.size
  claim plan.home(plan.galleries[at].centerpiece.traits) == at
}

pub fn Plan.open(edit self, centerpiece: Find) {
  require not @has_centerpiece_like(centerpiece.traits)
  proved require not @has_centerpiece_like(centerpiece.traits)

  @opened += 1
  @galleries.push(Gallery { number: @opened, centerpiece })
}

pub fn Plan.recenter(edit self, at: Size, centerpiece: Find) {
  require not @has_centerpiece_like(centerpiece.traits)
  proved require not @has_centerpiece_like(centerpiece.traits)

  @galleries[at].centerpiece = centerpiece
}

pub fn Plan.close(edit self, at: Size) {
  require @galleries.size > 1  // Its finds need somewhere to go.
  proved require @galleries.size > 1

  _ = @galleries.remove(at)
}

// The galleries of an earlier plan. The numbers that have been given out since then stay used up.
pub fn Plan.rewound(self, earlier: Plan) -> Plan {
  require earlier.opened <= @opened

  Plan { galleries: earlier.galleries, opened: @opened }
}
