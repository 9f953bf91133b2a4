// How the vacuum changes its mind. A museum's "mess" is the difference between each find and its
// centerpiece, plus some upkeep for each gallery. A revision is worth making if it lessens the
// mess.
import ./catalog { Find }
import ./floor_plan { Plan }
import ./senses { Traits, difference, max_difference }

pub const upkeep = 4

// Galleries are given by their positions in the plan before the revision, and a centerpiece by its
// position in the catalog.
pub type Revision =
  | recenter(at: Size, centerpiece: Size)
  | close(at: Size)
  | merge(kept: Size, closed: Size, centerpiece: Size)
  | open(centerpiece: Size)

// `saving` is how many points of mess the revision would remove. It may be negative.
pub data Proposal { revision: Revision, saving: Int }

// allow(slow-guard): one look at each gallery costs far less than finding the revision did.
pub fn Revision.apply(self, edit plan: Plan, finds: [Find]) {
  match self {
    :recenter(at, centerpiece) => plan.recenter(at, finds[centerpiece])
    :close(at) => plan.close(at)
    :merge(kept, closed, centerpiece) => {
      plan.recenter(kept, finds[centerpiece])
      plan.close(closed)
    }
    :open(centerpiece) => plan.open(finds[centerpiece])
  }
}

// Breaks ties: the vacuum prefers fewer galleries, and then the centerpieces that it has.
fn Revision.reluctance(self) -> Int {
  match self {
    :close(_) => 0
    :merge(_, _, _) => 1
    :recenter(_, _) => 2
    :open(_) => 3
  }
}

pub fn strongest(proposals: [Proposal]) -> Proposal? {
  proposals.min_by(proposal => (-proposal.saving, proposal.revision.reluctance()))
}

// The revision that the vacuum makes next, or none if it's content.
pub fn next_due(plan: Plan, finds: [Find]) -> Proposal? {
  strongest(proposals(plan, finds).filter(proposal => proposal.saving > 0))
}

// Finds that the vacuum can't tell apart are weighed together, and the first stands for them all.
// A revision retires at most two centerpieces, so only the three nearest matter.
type Pile { traits: Traits, first: Size, count: Int, nearest: [Neighbor; 3] }
type Neighbor { distance: Int, at: Size? }

// Fills out `nearest` in a museum with fewer than three galleries.
const nowhere = Neighbor { distance: max_difference + 1, at: none }

fn three_nearest(plan: Plan, traits: Traits) -> [Neighbor; 3] {
  var nearest = [nowhere; 3]
  for at, gallery in plan.galleries {
    var neighbor = Neighbor { distance: gallery.distance(traits), at }
    for edit held in nearest {
      if neighbor.distance < held.distance { swap(edit neighbor, edit held) }
    }
  }

  nearest
}

fn pile_up(plan: Plan, finds: [Find]) -> List<Pile> {
  var piles = Map<Traits, Pile>()
  for at, find in finds {
    edit pile = piles.get_or_insert_by(find.traits, () => {
      Pile { traits: find.traits, first: at, count: 0, nearest: three_nearest(plan, find.traits) }
    })

    pile.count += 1
  }

  piles.values()
}

fn Pile.two_nearest_without(self, retired: Size) -> (Neighbor, Neighbor) {
  [first, second, third] = @nearest
  if first.at == retired { return (second, third) }
  (first, if second.at == retired { third } else { second })
}

// Everything that the vacuum considers, in the catalog order of the finds that it would promote.
pub fn proposals(plan: Plan, finds: [Find]) -> List<Proposal> {
  piles = pile_up(plan, finds)
  var all = closings(plan, piles)
  for pile in piles {
    if pile.nearest[0].distance > 0 { all.append(promotions(plan, piles, pile)) }
  }

  all
}

fn closings(plan: Plan, piles: [Pile]) -> List<Proposal> {
  if plan.galleries.size < 2 { return [] }

  var all =
    List.filled_by(plan.galleries.size, at => Proposal { revision: :close(at), saving: upkeep })
  for pile in piles {
    [first, second, _] = pile.nearest
    if first.at is some(at) {
      all[at].saving -= pile.count * (second.distance - first.distance)
    }
  }

  all
}

// The ways to make a find a centerpiece: of a new gallery, of its own, or of its own merged with
// whichever other suits it best.
fn promotions(plan: Plan, piles: [Pile], candidate: Pile) -> List<Proposal> {
  home = plan.home(candidate.traits)
  var by_opening = -upkeep, by_recentering = 0
  var cost_of_closing = List.filled(plan.galleries.size, 0)
  for pile in piles {
    now = pile.nearest[0].distance
    offered = difference(candidate.traits, pile.traits)
    by_opening += pile.count * (now - min(offered, now))

    (first, second) = pile.two_nearest_without(home)
    recentered = min(offered, first.distance)
    by_recentering += pile.count * (now - recentered)
    if first.at is some(at) {
      cost_of_closing[at] += pile.count * (min(offered, second.distance) - recentered)
    }
  }

  var all: List<Proposal> = [
    Proposal { revision: :open(candidate.first), saving: by_opening },
    Proposal { revision: :recenter(home, candidate.first), saving: by_recentering },
  ]
  others = List.filled_by(plan.galleries.size, at => at).filter(at => at != home)
  if others.min_by(at => cost_of_closing[at]) is some(closed) {
    saving = by_recentering + upkeep - cost_of_closing[closed]
    all.push(Proposal { revision: :merge(home, closed, candidate.first), saving })
  }

  all
}
