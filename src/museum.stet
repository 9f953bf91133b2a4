// The collection and its galleries, and what happens to them when something is dropped.
import ./catalog { Catalog, Find }
import ./floor_plan { Gallery, Plan, reuses_no_number }
import ./revisions { Proposal }
import ./rules { centers_of, is_due, is_settled, mess, revised, things_of }
import ./senses { Traits }

pub type Museum { pub readonly catalog: Catalog, pub readonly plan: Plan }
  // There is a gallery as soon as there is a find.
  claim @plan.galleries.is_empty() == @catalog.finds.is_empty()
  claim every gallery in @plan.galleries { @catalog.finds.has(gallery.centerpiece) }
  // Between drops, no reorganization that's allowed would lessen the mess.
  claim is_settled(centers_of(@plan), things_of(@catalog.finds))

// Where a museum once stood. Its finds then were the first `pieces` of those that it has now.
pub data Mark { pieces: Size, plan: Plan }

pub data Move { find: Find, from: Gallery, to: Gallery }

// One revision, with the plans on either side of it. The moves leave out the find that has just
// arrived, since it wasn't on show yet.
pub data Step { proposal: Proposal, before: Plan, after: Plan, moves: List<Move> }

// An opening that takes no earlier find is announced as a new gallery, and any other as a split.
pub fn Step.is_new_gallery(self) -> Bool { @proposal.revision is :open(_) and @moves.is_empty() }

pub fn Step.is_split(self) -> Bool { @proposal.revision is :open(_) and not @moves.is_empty() }

// What came of one drop. `former_galleries` has the numbers of those that were open before it.
pub data Arrival { find: Find, former_galleries: List<Int>, steps: List<Step> }

pub fn Arrival.has_opened(self, gallery: Gallery) -> Bool {
  not @former_galleries.has(gallery.number)
}

spec fn is_by_the_rules(step: Step, things: [Traits]) -> Bool {
  is_due(step.proposal.revision, centers_of(step.before), things)
    and centers_of(step.after) == revised(step.proposal.revision, centers_of(step.before), things)
}

// The moves are just those of the finds that have changed galleries.
spec fn are_the_moves(moves: [Move], before: Plan, after: Plan, finds: [Find]) -> Bool {
  not before.galleries.is_empty()
    and not after.galleries.is_empty()
    and (every move in moves {
      finds.has(move.find)
        and move.from == before.gallery_of(move.find)
        and move.to == after.gallery_of(move.find)
        and move.from.number != move.to.number
    })
    and (every find in finds {
      before.gallery_of(find).number == after.gallery_of(find).number
        or any move in moves { move.find == find }
    })
}

// Each step starts from the plan that the one before it left.
spec fn leads(steps: [Step], from: Plan, to: Plan) -> Bool {
  if steps.is_empty() { return from == to }
  steps[0].before == from
    and steps[steps.size - 1].after == to
    and every at in 1..steps.size { steps[at].before == steps[at - 1].after }
}

pub spec fn has_grown(before: Museum, after: Museum) -> Bool {
  before.catalog.finds.is_prefix_of(after.catalog.finds)
    and before.catalog.finds.size < after.catalog.finds.size
    and before.plan.opened <= after.plan.opened
}

pub spec fn shows_the_same(one: Museum, other: Museum) -> Bool {
  one.catalog.finds == other.catalog.finds and one.plan.galleries == other.plan.galleries
}

// No number becomes free again, and a find that's new has one that was never used.
pub spec fn keeps_numbers_used(before: Museum, after: Museum) -> Bool {
  after.catalog.last_number() >= before.catalog.last_number()
    and after.plan.opened >= before.plan.opened
    and every find in after.catalog.finds {
      before.catalog.finds.has(find) or find.number > before.catalog.last_number()
    }
}

pub fn Museum.new() -> Museum { Museum { catalog: Catalog.new(), plan: Plan.new() } }

// The museum with this catalog and plan, or none if together they break one of its rules.
pub fn Museum.restore(take catalog: Catalog, take plan: Plan) -> Museum? {
  claim if result is some(museum) { museum.catalog == catalog and museum.plan == plan }

  // No real museum is refused.
  claim every real: Museum {
    if real.catalog == catalog and real.plan == plan { result == real }
  }

  if plan.galleries.is_empty() != catalog.finds.is_empty() { return none }
  if not plan.galleries.all(gallery => catalog.finds.has(gallery.centerpiece)) { return none }
  if revisions.next_due(plan, catalog.finds) is not none { return none }
  Museum { catalog, plan }
}

pub fn Museum.mark(self) -> Mark { Mark { pieces: @catalog.finds.size, plan: @plan } }

// The museum as it stood at the mark, but with every number that it has used still used up. It's
// none if this museum can't have grown from there.
pub fn Museum.rewound(self, mark: Mark) -> Museum? {
  claim if result is some(back) { keeps_numbers_used(self, back) }

  // Any museum that this one did grow from comes back.
  claim every earlier: Museum {
    if earlier.mark() == mark and has_grown(earlier, self) {
      result is some(back) and shows_the_same(earlier, back)
    }
  }

  if mark.pieces >= @catalog.finds.size or mark.plan.opened > @plan.opened { return none }
  Museum.restore(@catalog.rewound(mark.pieces), @plan.rewound(mark.plan))
}

pub fn Museum.finds(self) -> [Find] { @catalog.finds }

pub fn Museum.exhibits(self, at: Size) -> List<Find> {
  require at < @plan.galleries.size

  // No gallery is empty.
  claim result.has(@plan.galleries[at].centerpiece)

  // It shows just the finds that belong there.
  claim every find in @catalog.finds { result.has(find) == (@plan.home(find.traits) == at) }
  claim every find in result { @catalog.finds.has(find) }

  @plan.exhibits(at, @catalog.finds)
}

pub fn Museum.acquire(edit self, name: Str, traits: Traits) -> Arrival {
  // However the galleries change, the catalog only gains this one entry.
  claim @catalog.finds == old @catalog.finds + [result.find]
  claim result.find.name == name and result.find.traits == traits
  claim keeps_numbers_used(old self, self)

  // The galleries change only by these steps, and each is the one that the rules call for.
  claim every step in result.steps { is_by_the_rules(step, things_of(@catalog.finds)) }
  claim if not (old @catalog.finds).is_empty() { leads(result.steps, old @plan, @plan) }
  claim terminates

  // A closed gallery's number isn't given out again, in this drop or a later one.
  claim reuses_no_number(old @plan, @plan)
  claim every step in result.steps { reuses_no_number(step.before, step.after) }

  // So a gallery is this drop's just when its number wasn't in use before.
  claim every gallery in @plan.galleries {
    result.has_opened(gallery) == every was in old @plan.galleries { was.number != gallery.number }
  }

  // Each step says which of the earlier finds it moves, and where.
  claim every step in result.steps {
    are_the_moves(step.moves, step.before, step.after, old @catalog.finds)
  }

  former_galleries = @plan.galleries.map(gallery => gallery.number)
  find = @catalog.enter(name, traits)
  if @plan.galleries.is_empty() { @plan.open(find) }
  Arrival { find, former_galleries, steps: settle(edit @plan, @catalog.finds) }
}

fn settle(edit plan: Plan, finds: [Find]) -> List<Step> {
  proved require not plan.galleries.is_empty()
  proved require every gallery in plan.galleries { finds.has(gallery.centerpiece) }
  claim not plan.galleries.is_empty()
  claim every gallery in plan.galleries { finds.has(gallery.centerpiece) }
  claim is_settled(centers_of(plan), things_of(finds))
  claim every step in result { is_by_the_rules(step, things_of(finds)) }
  claim leads(result, old plan, plan)
  claim reuses_no_number(old plan, plan)
  claim every step in result { reuses_no_number(step.before, step.after) }
  claim every step in result {
    are_the_moves(step.moves, step.before, step.after, finds[..finds.size - 1])
  }

  var steps = List<Step>()
  while revisions.next_due(plan, finds) is some(proposal) {
    // This ends because each step lessens the mess, which can't go below zero.
    decreases mess(centers_of(plan), things_of(finds))

    // The steps so far account for the whole change.
    invariant leads(steps, old plan, plan)

    before = copy plan
    proposal.revision.apply(edit plan, finds)
    moves = moves_between(before, plan, finds[..finds.size - 1])
    steps.push(Step { proposal, before, after: plan, moves })
  }

  steps
}

fn moves_between(before: Plan, after: Plan, finds: [Find]) -> List<Move> {
  require not before.galleries.is_empty(), not after.galleries.is_empty()
  claim are_the_moves(result, before, after, finds)

  finds
    .filter(find => before.gallery_of(find).number != after.gallery_of(find).number)
    .map(find => Move { find, from: before.gallery_of(find), to: after.gallery_of(find) })
}
