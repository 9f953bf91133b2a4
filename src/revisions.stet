// How the vacuum changes its mind. A museum's "mess" is the difference between each find and its
// centerpiece, plus some upkeep for each gallery. A revision is worth making if it lessens the
// mess.
part proofs/revisions

import ./catalog { Find }
import ./floor_plan { Plan, reuses_no_number }
import ./rules {
  apart, centers_of, gain, is_allowed, is_due, is_home, is_no_worse, is_settled, misfit, revised,
  things_of, wins_tie,
}
import ./senses { Traits, difference, max_difference }

pub const upkeep = 4

// Galleries are given by their positions in the plan before the revision, and a centerpiece by its
// position in the catalog.
pub type Revision =
  | recenter(at: Size, centerpiece: Size)
  | close(at: Size)
  | merge(kept: Size, closed: Size, centerpiece: Size)
  | open(centerpiece: Size)

// `saving` is how many points of mess the revision would remove. It may be negative.
pub data Proposal { revision: Revision, saving: Int }

// allow(slow-guard): one look at each gallery costs far less than finding the revision did.
pub fn Revision.apply(self, edit plan: Plan, finds: [Find]) {
  proved require is_allowed(self, centers_of(plan), things_of(finds))
  claim centers_of(plan) == revised(self, centers_of(old plan), things_of(finds))
  claim reuses_no_number(old plan, plan)

  match self {
    :recenter(at, centerpiece) => plan.recenter(at, finds[centerpiece])
    :close(at) => plan.close(at)
    :merge(kept, closed, centerpiece) => {
      plan.recenter(kept, finds[centerpiece])
      plan.close(closed)
    }
    :open(centerpiece) => plan.open(finds[centerpiece])
  }
}

// Breaks ties: the vacuum prefers fewer galleries, then the centerpieces that it has, then the
// earliest find, and then the earliest gallery.
fn Revision.reluctance(self) -> (Int, Int, Int) {
  match self {
    :close(at) => (0, 0, at)
    :merge(_, closed, centerpiece) => (1, centerpiece, closed)
    :recenter(_, centerpiece) => (2, centerpiece, 0)
    :open(centerpiece) => (3, centerpiece, 0)
  }
}

// The rules allow it, and its saving is the real one.
pub spec fn is_sound(proposal: Proposal, centers: [Traits], things: [Traits]) -> Bool {
  is_allowed(proposal.revision, centers, things)
    and proposal.saving == gain(proposal.revision, centers, things)
}

pub fn strongest(proposals: [Proposal]) -> Proposal? {
  claim (result is none) == proposals.is_empty()
  claim if result is some(best) {
    proposals.has(best) and every other in proposals {
      best.saving > other.saving
        or (best.saving == other.saving and wins_tie(best.revision, other.revision))
    }
  }

  proposals.min_by(proposal => (-proposal.saving, proposal.revision.reluctance()))
}

// The revision that the vacuum makes next, or none if it's content.
pub fn next_due(plan: Plan, finds: [Find]) -> Proposal? {
  spec centers = centers_of(plan)
  spec things = things_of(finds)
  claim if result is some(due) {
    is_sound(due, centers, things) and is_due(due.revision, centers, things)
  }

  claim if result is none { is_settled(centers, things) }

  strongest(proposals(plan, finds).filter(proposal => proposal.saving > 0))
}

// Finds that the vacuum can't tell apart are weighed together, and the first stands for them all.
// A revision retires at most two centerpieces, so only the three nearest matter.
type Pile { traits: Traits, first: Size, count: Int, nearest: [Neighbor; 3] }
type Neighbor { distance: Int, at: Size? }

// Fills out `nearest` in a museum with fewer than three galleries.
const nowhere = Neighbor { distance: max_difference + 1, at: none }

fn three_nearest(plan: Plan, traits: Traits) -> [Neighbor; 3] {
  claim is_ranked(result, centers_of(plan), centers_of(plan).size, traits)

  var nearest = [nowhere; 3]
  for at, gallery in plan.galleries {
    invariant is_ranked(nearest, centers_of(plan), at, traits)

    prove gallery.distance(traits) == apart(centers_of(plan)[at], traits)
    var neighbor = Neighbor { distance: gallery.distance(traits), at }
    for edit held in nearest {
      if neighbor.distance < held.distance { swap(edit neighbor, edit held) }
    }
  }

  nearest
}

fn pile_up(plan: Plan, finds: [Find]) -> List<Pile> {
  claim are_piles(result, centers_of(plan), things_of(finds))

  spec things = things_of(finds)
  var piles = Map<Traits, Pile>()
  for at, find in finds {
    invariant every traits, pile in piles { pile.traits == traits }
    invariant every traits, pile in piles { pile.count == things[..at].count_of(traits) }
    invariant every traits, pile in piles { is_first(pile.first, traits, things) }
    invariant every traits, pile in piles {
      is_ranked(pile.nearest, centers_of(plan), centers_of(plan).size, traits)
    }

    invariant every done in 0..at { piles.has(things[done]) }

    edit pile = piles.get_or_insert_by(find.traits, () => {
      Pile { traits: find.traits, first: at, count: 0, nearest: three_nearest(plan, find.traits) }
    })

    pile.count += 1
  }

  piles.values()
}

fn Pile.two_nearest_without(self, retired: Size) -> (Neighbor, Neighbor) {
  [first, second, third] = @nearest
  if first.at == retired { return (second, third) }
  (first, if second.at == retired { third } else { second })
}

// Everything that the vacuum considers.
pub fn proposals(plan: Plan, finds: [Find]) -> List<Proposal> {
  claim every proposal in result { is_sound(proposal, centers_of(plan), things_of(finds)) }

  // Whatever else is allowed is no better than one of these.
  claim every other: Revision {
    if is_allowed(other, centers_of(plan), things_of(finds)) {
      is_matched(other, result, centers_of(plan), things_of(finds))
    }
  }

  spec things = things_of(finds)
  spec centers = centers_of(plan)
  piles = pile_up(plan, finds)
  var all = closings(plan, piles, proof_only(things))
  for done, pile in piles {
    invariant every other: Revision {
      if is_allowed(other, centers, things)
          and (other is :close(_)
            or any at in 0..done { promotes(other, piles[at].traits, things) }) {
        is_matched(other, all, centers, things)
      }
    }

    if pile.nearest[0].distance > 0 {
      all.append(promotions(plan, piles, pile, proof_only(things)))
    }
  }

  all
}

// `things` holds the traits of the finds that the piles stand for.
fn closings(plan: Plan, piles: [Pile], things: ProofOnly<List<Traits>>) -> List<Proposal> {
  spec centers = centers_of(plan)
  proved require are_piles(piles, centers, things)
  claim every proposal in result { is_sound(proposal, centers, things) }
  claim every other: Revision {
    if is_allowed(other, centers, things) and other is :close(_) {
      is_matched(other, result, centers, things)
    }
  }

  if plan.galleries.size < 2 { return [] }

  var all =
    List.filled_by(plan.galleries.size, at => Proposal { revision: :close(at), saving: upkeep })
  for done, pile in piles {
    invariant all.size == centers.size
    invariant every at in 0..centers.size { all[at].revision == :close(at) }
    invariant every at in 0..centers.size {
      all[at].saving
        == 4 + weight(piles[..done], centers) - weight(piles[..done], centers.without(at))
    }

    proof misfit_now(pile, centers)
    prove every at in 0..centers.size {
      weight(piles[..done + 1], centers.without(at))
        == weight(piles[..done], centers.without(at))
          + pile.count
            * if is_at(pile.nearest[0], at) {
              pile.nearest[1].distance
            } else {
              pile.nearest[0].distance
            }
    } by {
      misfit_after_closing(pile, centers, at)
    }

    [first, second, _] = pile.nearest
    if first.at is some(at) {
      all[at].saving -= pile.count * (second.distance - first.distance)
    }
  }

  prove every at in 0..centers.size { is_sound(all[at], centers, things) } by {
    piles_weigh_as_finds(piles, centers, things, centers)
  }

  all
}

// The ways to make a find a centerpiece: of a new gallery, of its own, or of its own merged with
// whichever other suits it best.
fn promotions(
  plan: Plan,
  piles: [Pile],
  candidate: Pile,
  things: ProofOnly<List<Traits>>,
) -> List<Proposal> {
  spec centers = centers_of(plan)
  proved require are_piles(piles, centers, things)
  proved require is_first(candidate.first, candidate.traits, things),
    not centers.has(candidate.traits)
  claim every proposal in result { is_sound(proposal, centers, things) }
  claim every other: Revision {
    if is_allowed(other, centers, things) and promotes(other, candidate.traits, things) {
      is_matched(other, result, centers, things)
    }
  }

  home = plan.home(candidate.traits)
  proof home_is_home(plan, candidate.traits)
  spec opened = centers + [candidate.traits]
  spec moved = centers.with_item_at(home, candidate.traits)
  var by_opening = -upkeep, by_recentering = 0
  var cost_of_closing = List.filled(plan.galleries.size, 0)
  for done, pile in piles {
    invariant by_opening == weight(piles[..done], centers) - weight(piles[..done], opened) - 4
    invariant by_recentering == weight(piles[..done], centers) - weight(piles[..done], moved)
    invariant cost_of_closing.size == centers.size
    invariant every at in 0..centers.size {
      at == home
        or cost_of_closing[at]
          == weight(piles[..done], moved.without(at)) - weight(piles[..done], moved)
    }

    now = pile.nearest[0].distance
    offered = difference(candidate.traits, pile.traits)
    prove offered == apart(candidate.traits, pile.traits)
    proof misfit_now(pile, centers)
    proof misfit_after_recentering(pile, centers, home, candidate.traits)
    by_opening += pile.count * (now - min(offered, now))

    (first, second) = pile.two_nearest_without(home)
    recentered = min(offered, first.distance)
    prove recentered == misfit(moved, pile.traits)
    by_recentering += pile.count * (now - recentered)
    prove every at in 0..centers.size {
      if at != home {
        weight(piles[..done + 1], moved.without(at))
          == weight(piles[..done], moved.without(at))
            + pile.count * if is_at(first, at) { min(offered, second.distance) } else { recentered }
      }
    } by {
      misfit_after_merging(pile, centers, home, at, candidate.traits)
      weight_step(piles, done, moved.without(at))
    }

    if first.at is some(at) {
      cost_of_closing[at] += pile.count * (min(offered, second.distance) - recentered)
    }
  }

  // Sums over the piles are sums over the finds, so these savings are the real ones.
  proof piles_weigh_as_finds(piles, centers, things, centers)
  prove every at in 0..centers.size {
    if at != home {
      gain(:merge(home, at, candidate.first), centers, things)
        == by_recentering + 4 - cost_of_closing[at]
    }
  }

  var all: List<Proposal> = [
    Proposal { revision: :open(candidate.first), saving: by_opening },
    Proposal { revision: :recenter(home, candidate.first), saving: by_recentering },
  ]
  others = List.filled_by(plan.galleries.size, at => at).filter(at => at != home)
  prove every j in 0..others.size {
    every i in 0..j { others[i] < others[j] }
  }

  if others.min_by(at => cost_of_closing[at]) is some(closed) {
    saving = by_recentering + upkeep - cost_of_closing[closed]
    all.push(Proposal { revision: :merge(home, closed, candidate.first), saving })
  }

  proof first_stands_for_its_pile(all, home, candidate, centers, things)
  all
}
