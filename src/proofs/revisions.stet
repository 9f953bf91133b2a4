// Why weighing piles against their three nearest centerpieces gives the exact mess.
part of revisions

spec fn is_measured(neighbor: Neighbor, centers: [Traits], seen: Int, traits: Traits) -> Bool {
  at = neighbor.at else return neighbor.distance == 11
  at < seen and at < centers.size and neighbor.distance == apart(centers[at], traits)
}

spec fn is_ahead(one: Neighbor, other: Neighbor) -> Bool {
  one.distance <= other.distance and (one.at is none or one.at != other.at)
}

// These are the three nearest of the first `seen` centerpieces.
spec fn is_ranked(nearest: [Neighbor; 3], centers: [Traits], seen: Int, traits: Traits) -> Bool {
  is_measured(nearest[0], centers, seen, traits)
    and is_measured(nearest[1], centers, seen, traits)
    and is_measured(nearest[2], centers, seen, traits)
    and is_ahead(nearest[0], nearest[1])
    and is_ahead(nearest[1], nearest[2])
    and is_ahead(nearest[0], nearest[2])
    and every at in 0..min(seen, centers.size) {
      is_at(nearest[0], at)
        or is_at(nearest[1], at)
        or is_at(nearest[2], at)
        or nearest[2].distance <= apart(centers[at], traits)
    }
}

spec fn is_at(neighbor: Neighbor, at: Int) -> Bool { neighbor.at is some(own) and own == at }

spec fn is_first(at: Int, traits: Traits, things: [Traits]) -> Bool {
  0 <= at < things.size
    and things[at] == traits
    and every earlier in 0..at { things[earlier] != traits }
}

spec fn are_piles(piles: [Pile], centers: [Traits], things: [Traits]) -> Bool {
  (every pile in piles { pile.count == things.count_of(pile.traits) })
    and (every pile in piles { is_first(pile.first, pile.traits, things) })
    and (every pile in piles { is_ranked(pile.nearest, centers, centers.size, pile.traits) })
    and (every j in 0..piles.size {
      every i in 0..j { piles[i].traits != piles[j].traits }
    })
    and (every thing in things { piles.any(pile => pile.traits == thing) })
}

spec fn weight(piles: [Pile], centers: [Traits]) -> Int {
  piles.sum(pile => pile.count * misfit(centers, pile.traits))
}

proof fn one_pile_weighs(things: [Traits], traits: Traits, centers: [Traits]) {
  claim things.sum(thing => if thing == traits { misfit(centers, thing) } else { 0 })
    == things.count_of(traits) * misfit(centers, traits)
}

proof fn some_piles_weigh(piles: [Pile], things: [Traits], centers: [Traits]) {
  require every pile in piles { pile.count == things.count_of(pile.traits) }
  require every j in 0..piles.size {
    every i in 0..j { piles[i].traits != piles[j].traits }
  }

  claim weight(piles, centers) == things.sum(thing => {
    if piles.any(pile => pile.traits == thing) { misfit(centers, thing) } else { 0 }
  })

  if piles.last() is some(last) {
    some_piles_weigh(piles[..piles.size - 1], things, centers)
    one_pile_weighs(things, last.traits, centers)
  }
}

proof fn piles_weigh_as_finds(piles: [Pile], now: [Traits], things: [Traits], centers: [Traits]) {
  require are_piles(piles, now, things)
  claim rules.mess(centers, things) == 4 * centers.size + weight(piles, centers)

  some_piles_weigh(piles, things, centers)
}

proof fn misfit_now(pile: Pile, centers: [Traits]) {
  require is_ranked(pile.nearest, centers, centers.size, pile.traits)
  claim misfit(centers, pile.traits) == pile.nearest[0].distance
}

proof fn misfit_after_closing(pile: Pile, centers: [Traits], closed: Int) {
  require is_ranked(pile.nearest, centers, centers.size, pile.traits), 0 <= closed < centers.size
  claim misfit(centers.without(closed), pile.traits)
    == if is_at(pile.nearest[0], closed) {
      pile.nearest[1].distance
    } else {
      pile.nearest[0].distance
    }
}

// The distance to the nearest centerpiece but these two.
spec fn nearest_but(pile: Pile, one: Int, other: Int) -> Int {
  if not is_at(pile.nearest[0], one) and not is_at(pile.nearest[0], other) {
    return pile.nearest[0].distance
  }

  if not is_at(pile.nearest[1], one) and not is_at(pile.nearest[1], other) {
    return pile.nearest[1].distance
  }

  pile.nearest[2].distance
}

proof fn misfit_after_recentering(pile: Pile, centers: [Traits], kept: Int, center: Traits) {
  require is_ranked(pile.nearest, centers, centers.size, pile.traits), 0 <= kept < centers.size
  claim misfit(centers.with_item_at(kept, center), pile.traits)
    == min(nearest_but(pile, kept, kept), apart(center, pile.traits))
}

proof fn misfit_after_merging(
  pile: Pile,
  centers: [Traits],
  kept: Int,
  closed: Int,
  center: Traits,
) {
  require is_ranked(pile.nearest, centers, centers.size, pile.traits)
  require 0 <= kept < centers.size, 0 <= closed < centers.size, kept != closed
  claim misfit(centers.with_item_at(kept, center).without(closed), pile.traits)
    == min(nearest_but(pile, kept, closed), apart(center, pile.traits))
}

proof fn weight_step(piles: [Pile], done: Int, centers: [Traits]) {
  require 0 <= done < piles.size
  claim weight(piles[..done + 1], centers)
    == weight(piles[..done], centers) + piles[done].count * misfit(centers, piles[done].traits)
}

proof fn home_is_home(plan: Plan, traits: Traits) {
  require not plan.galleries.is_empty()
  claim is_home(plan.home(traits), centers_of(plan), traits)

  prove every at in 0..plan.galleries.size {
    plan.galleries[at].distance(traits) == apart(centers_of(plan)[at], traits)
  }
}

// One of the proposals is at least as good as this revision.
spec fn is_matched(
  other: Revision,
  proposals: [Proposal],
  centers: [Traits],
  things: [Traits],
) -> Bool {
  any proposal in proposals { is_no_worse(proposal.revision, other, centers, things) }
}

spec fn promotes(revision: Revision, traits: Traits, things: [Traits]) -> Bool {
  match revision {
    :close(_) => false
    :open(find) | :recenter(_, find) | :merge(_, _, find) =>
      find < things.size and things[find] == traits
  }
}

// Promoting a later find of the same pile gains as much, and loses the tie.
proof fn first_stands_for_its_pile(
  all: [Proposal],
  home: Size,
  pile: Pile,
  centers: [Traits],
  things: [Traits],
) {
  require is_first(pile.first, pile.traits, things), is_home(home, centers, pile.traits)
  require all.size >= 2,
    all[0].revision == :open(pile.first),
    all[1].revision == :recenter(home, pile.first)
  require every at: Size {
    if at < centers.size and at != home {
      all.size > 2 and is_no_worse(all[2].revision, :merge(home, at, pile.first), centers, things)
    }
  }

  claim every other: Revision {
    if is_allowed(other, centers, things) and promotes(other, pile.traits, things) {
      is_matched(other, all, centers, things)
    }
  } by {
    match other {
      :close(_) => {}
      :open(_) => {}
      :recenter(at, _) => { prove at == home }
      :merge(kept, closed, _) => {}
    }
  }
}
