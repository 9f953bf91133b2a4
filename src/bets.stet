// The player's predictions of what the next drop will do.
import bytes { Bytes }
import ./catalog { Find }
import ./floor_plan { Plan }
import ./museum { Arrival, Museum }

pub type Bet = gallery(number: Int) | new | split | merge

pub fn parse(text: Str, plan: Plan) -> Bet? {
  match text.lower_ascii() {
    "new" => :new
    "split" => :split
    "merge" | "merger" => :merge
    else => :gallery(plan.galleries[try plan.look_up(text)].number)
  }
}

// Completes "The next drop will ...".
pub fn Bet.prediction(self) -> Text {
  match self {
    :gallery(number) => "end up in Gallery {number}"
    :new => "get a new gallery to itself"
    :split => "cause a split"
    :merge => "cause a merger"
  }
}

// These say what a player can see for themselves, by comparing the museum before and after a drop.
spec fn is_in_new_gallery(find: Find, before: Museum, after: Museum) -> Bool {
  not after.plan.galleries.is_empty()
    and every was in before.plan.galleries { was.number != after.plan.gallery_of(find).number }
}

pub spec fn bears_out_new(before: Museum, after: Museum) -> Bool {
  after.catalog.finds.last() is some(find)
    and is_in_new_gallery(find, before, after)
    and every earlier in before.catalog.finds {
      after.plan.gallery_of(earlier).number != after.plan.gallery_of(find).number
    }
}

pub spec fn bears_out_split(before: Museum, after: Museum) -> Bool {
  any earlier in before.catalog.finds { is_in_new_gallery(earlier, before, after) }
}

// `museum` is as the arrival has left it.
pub fn Bet.is_won(self, arrival: Arrival, museum: Museum) -> Bool {
  plan = museum.plan
  home = plan.gallery_of(arrival.find)
  earlier = museum.finds()[..museum.finds().size - 1]
  match self {
    :gallery(number) => home.number == number
    :new => {
      arrival.has_opened(home) and earlier.all(find => plan.gallery_of(find).number != home.number)
    }
    :split => {
      arrival.steps.any(step => step.is_split())
        or earlier.any(find => arrival.has_opened(plan.gallery_of(find)))
    }
    :merge => arrival.steps.any(step => step.proposal.revision is :close(_) | :merge(_, _, _))
  }
}

// A player who loses on `new` just after hearing of a new gallery is owed a real reason.
fn Bet.why_lost(self, arrival: Arrival, plan: Plan) -> Text {
  if self != :new or not arrival.steps.any(step => step.is_new_gallery()) {
    return "Scholarship is subtle."
  }

  if arrival.has_opened(plan.gallery_of(arrival.find)) {
    "It has to share the new gallery."
  } else {
    "It ended up in an older gallery."
  }
}

pub type Book {
  pub readonly open: Bet? = none,
  pub readonly won: Int = 0,
  pub readonly lost: Int = 0,
}

pub Book is Bytes

// The winner gains a point, and the loser none.
pub spec fn is_scored(before: Book, after: Book, is_won: Bool) -> Bool {
  if is_won {
    after.won == before.won + 1 and after.lost == before.lost
  } else {
    after.won == before.won and after.lost == before.lost + 1
  }
}

pub fn Book.new() -> Book { Book {} }

// This replaces any bet that's still open.
pub fn Book.place(edit self, bet: Bet) -> Text {
  @open = bet
  "You say that the next drop will {bet.prediction()}. I am not so predictable."
}

// Returns the verdict, if a bet was open.
pub fn Book.settle(edit self, arrival: Arrival, museum: Museum) -> Text? {
  bet = try @open.take()
  verdict = if bet.is_won(arrival, museum) {
    @won += 1
    "It did. You have been reading my manual."
  } else {
    @lost += 1
    "It did not. {bet.why_lost(arrival, museum.plan)}"
  }

  "You bet that it would {bet.prediction()}. {verdict} {@score()}"
}

pub fn Book.score(self) -> Text { "You {@won}, curator {@lost}." }
