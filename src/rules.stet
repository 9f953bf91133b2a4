// The rules of reorganization as `method` states them, for claims to use. Nothing here runs. A
// museum is reduced to the traits of its centerpieces and of its finds, so no rule can depend on a
// name.
import ./catalog { Find }
import ./floor_plan { Plan }
import ./revisions { Revision }
import ./senses { Traits }

pub spec fn centers_of(plan: Plan) -> [Traits] {
  plan.galleries.map(gallery => gallery.centerpiece.traits)
}

pub spec fn things_of(finds: [Find]) -> [Traits] { finds.map(find => find.traits) }

pub spec fn apart(a: Traits, b: Traits) -> Int {
  opaque

  claim 0 <= result <= 10
  claim (result == 0) == (a == b)

  (Int(a.size) - Int(b.size)).abs()
    + (Int(a.shine) - Int(b.shine)).abs()
    + (if a.texture != b.texture { 2 } else { 0 })
    + (if a.location != b.location { 1 } else { 0 })
}

// The points between a thing and its nearest centerpiece, or 11 if there is none.
pub spec fn misfit(centers: [Traits], thing: Traits) -> Int {
  opaque

  claim 0 <= result <= 11
  claim every at in 0..centers.size { result <= apart(centers[at], thing) }
  claim result == 11 or any at in 0..centers.size { result == apart(centers[at], thing) }

  last = centers.last() else return 11
  min(misfit(centers[..centers.size - 1], thing), apart(last, thing))
}

pub spec fn mess(centers: [Traits], things: [Traits]) -> Int {
  claim result >= 0

  4 * centers.size + things.sum(thing => misfit(centers, thing))
}

pub spec fn is_home(at: Int, centers: [Traits], thing: Traits) -> Bool {
  0 <= at < centers.size
    and (every other in 0..centers.size {
      apart(centers[at], thing) <= apart(centers[other], thing)
    })
    and (every other in 0..at { apart(centers[at], thing) < apart(centers[other], thing) })
}

// A new centerpiece has to differ from the others, and unless it opens a gallery, it takes over the
// one that it's in.
pub spec fn is_allowed(revision: Revision, centers: [Traits], things: [Traits]) -> Bool {
  match revision {
    :close(at) => centers.size > 1 and at < centers.size
    :open(find) => find < things.size and not centers.has(things[find])
    :recenter(at, find) =>
      find < things.size and not centers.has(things[find]) and is_home(at, centers, things[find])
    :merge(kept, closed, find) => find < things.size
      and not centers.has(things[find])
      and is_home(kept, centers, things[find])
      and closed < centers.size
      and closed != kept
  }
}

// The centerpieces that a revision leaves.
pub spec fn revised(revision: Revision, centers: [Traits], things: [Traits]) -> [Traits] {
  if not is_allowed(revision, centers, things) { return centers }

  match revision {
    :close(at) => centers.without(at)
    :open(find) => centers + [things[find]]
    :recenter(at, find) => centers.with_item_at(at, things[find])
    :merge(kept, closed, find) => centers.with_item_at(kept, things[find]).without(closed)
  }
}

pub spec fn gain(revision: Revision, centers: [Traits], things: [Traits]) -> Int {
  mess(centers, things) - mess(revised(revision, centers, things), things)
}

// Closing comes first, then merging, then a new centerpiece, then opening. After that it's the
// earliest find, and then the earliest gallery. A revision wins a tie with itself.
pub spec fn wins_tie(one: Revision, other: Revision) -> Bool {
  match (one, other) {
    (:close(mine), :close(theirs)) => mine <= theirs
    (:close(_), _) => true
    (_, :close(_)) => false
    (:merge(_, my_gallery, mine), :merge(_, their_gallery, theirs)) =>
      mine < theirs or (mine == theirs and my_gallery <= their_gallery)
    (:merge(_, _, _), _) => true
    (_, :merge(_, _, _)) => false
    (:recenter(_, mine), :recenter(_, theirs)) => mine <= theirs
    (:recenter(_, _), :open(_)) => true
    (:open(_), :recenter(_, _)) => false
    (:open(mine), :open(theirs)) => mine <= theirs
  }
}

pub spec fn is_no_worse(
  one: Revision,
  other: Revision,
  centers: [Traits],
  things: [Traits],
) -> Bool {
  gain(one, centers, things) > gain(other, centers, things)
    or (gain(one, centers, things) == gain(other, centers, things) and wins_tie(one, other))
}

// This is the revision that has to be made next.
pub spec fn is_due(revision: Revision, centers: [Traits], things: [Traits]) -> Bool {
  is_allowed(revision, centers, things)
    and gain(revision, centers, things) > 0
    and every other: Revision {
      if is_allowed(other, centers, things) { is_no_worse(revision, other, centers, things) }
    }
}

pub spec fn is_settled(centers: [Traits], things: [Traits]) -> Bool {
  every other: Revision {
    if is_allowed(other, centers, things) { gain(other, centers, things) <= 0 }
  }
}

// The rules leave nothing to chance.
pub proof fn one_revision_is_due(
  one: Revision,
  other: Revision,
  centers: [Traits],
  things: [Traits],
) {
  require is_due(one, centers, things), is_due(other, centers, things)
  claim one == other
}
