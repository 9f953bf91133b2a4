// The rules of reorganization as `method` and NOTES.md state them, for claims to use. Nothing here
// runs. A museum is reduced to the traits of its centerpieces and of its finds, so no rule can
// depend on a name.
import ./catalog { Find }
import ./floor_plan { Plan }
import ./revisions { Revision }
import ./senses { Traits }

pub spec fn centers_of(plan: Plan) -> [Traits] {
  plan.galleries.map(gallery => gallery.centerpiece.traits)
}

pub spec fn things_of(finds: [Find]) -> [Traits] { finds.map(find => find.traits) }

pub spec fn apart(a: Traits, b: Traits) -> Int {
  opaque

  claim 0 <= result <= 10
  claim (result == 0) == (a == b)

  (Int(a.size) - Int(b.size)).abs()
    + (Int(a.shine) - Int(b.shine)).abs()
    + (if a.texture != b.texture { 2 } else { 0 })
    + (if a.location != b.location { 1 } else { 0 })
}

// The points between a thing and its nearest centerpiece, or 11 if there is none.
pub spec fn misfit(centers: [Traits], thing: Traits) -> Int {
  opaque

  claim 0 <= result <= 11
  claim every at in 0..centers.size { result <= apart(centers[at], thing) }
  claim result == 11 or any at in 0..centers.size { result == apart(centers[at], thing) }

  last = centers.last() else return 11
  min(misfit(centers[..centers.size - 1], thing), apart(last, thing))
}

pub spec fn mess(centers: [Traits], things: [Traits]) -> Int {
  claim result >= 0

  4 * centers.size + things.sum(thing => misfit(centers, thing))
}

pub spec fn is_home(at: Int, centers: [Traits], thing: Traits) -> Bool {
  0 <= at < centers.size
    and (every other in 0..centers.size {
      apart(centers[at], thing) <= apart(centers[other], thing)
    })
    and (every other in 0..at { apart(centers[at], thing) < apart(centers[other], thing) })
}

// A new centerpiece has to differ from the others, and unless it opens a gallery, it takes over the
// one that it's in.
pub spec fn is_allowed(revision: Revision, centers: [Traits], things: [Traits]) -> Bool {
  match revision {
    :close(at) => centers.size > 1 and at < centers.size
    :open(find) => find < things.size and not centers.has(things[find])
    :recenter(at, find) =>
      find < things.size and not centers.has(things[find]) and is_home(at, centers, things[find])
    :merge(kept, closed, find) => find < things.size
      and not centers.has(things[find])
      and is_home(kept, centers, things[find])
      and closed < centers.size
      and closed != kept
  }
}

// The centerpieces that a revision leaves.
pub spec fn revised(revision: Revision, centers: [Traits], things: [Traits]) -> [Traits] {
  if not is_allowed(revision, centers, things) { return centers }

  match revision {
    :close(at) => centers.without(at)
    :open(find) => centers + [things[find]]
    :recenter(at, find) => centers.with_item_at(at, things[find])
    :merge(kept, closed, find) => centers.with_item_at(kept, things[find]).without(closed)
  }
}

pub spec fn gain(revision: Revision, centers: [Traits], things: [Traits]) -> Int {
  mess(centers, things) - mess(revised(revision, centers, things), things)
}
