// The player's predictions of what the next drop will do.
import ./catalog { Find }
import ./floor_plan { Plan }
import ./museum { Arrival, Museum }

pub type Bet = gallery(number: Int) | new | split | merge

pub fn parse(text: Str, plan: Plan) -> Bet? {
  match text.lower_ascii() {
    "new" => :new
    "split" => :split
    "merge" | "merger" => :merge
    else => :gallery(plan.galleries[try plan.look_up(text)].number)
  }
}

// Completes "The next drop will ...".
pub fn Bet.prediction(self) -> Text {
  match self {
    :gallery(number) => "end up in Gallery {number}"
    :new => "get a new gallery to itself"
    :split => "cause a split"
    :merge => "cause a merger"
  }
}

// These say what a player can see for themselves, by comparing the museum before and after a drop.
spec fn is_in_new_gallery(find: Find, before: Museum, after: Museum) -> Bool {
  not after.plan.galleries.is_empty()
    and every was in before.plan.galleries { was.number != after.plan.gallery_of(find).number }
}

pub spec fn bears_out_new(before: Museum, after: Museum) -> Bool {
  after.catalog.finds.last() is some(find)
    and is_in_new_gallery(find, before, after)
    and every earlier in before.catalog.finds {
      after.plan.gallery_of(earlier).number != after.plan.gallery_of(find).number
    }
}

pub spec fn bears_out_split(before: Museum, after: Museum) -> Bool {
  any earlier in before.catalog.finds { is_in_new_gallery(earlier, before, after) }
}

// `plan` is the one that the arrival has left behind.
pub fn Bet.is_won(self, arrival: Arrival, plan: Plan) -> Bool {
  openings = arrival.steps.filter(step => step.proposal.revision is :open(_))
  match self {
    :gallery(number) => plan.gallery_of(arrival.find).number == number
    :new => arrival.find.number == 1 or openings.any(step => step.moves.is_empty())
    :split => openings.any(step => not step.moves.is_empty())
    :merge => arrival.steps.any(step => step.proposal.revision is :close(_) | :merge(_, _, _))
  }
}

pub type Book { pub readonly open: Bet? = none, won: Int = 0, lost: Int = 0 }

// The winner gains a point, and the loser none.
pub spec fn is_scored(before: Book, after: Book, is_won: Bool) -> Bool {
  if is_won {
    after.won == before.won + 1 and after.lost == before.lost
  } else {
    after.won == before.won and after.lost == before.lost + 1
  }
}

pub fn Book.new() -> Book { Book {} }

// This replaces any bet that's still open.
pub fn Book.place(edit self, bet: Bet) -> Text {
  @open = bet
  "You say that the next drop will {bet.prediction()}. I am not so predictable."
}

// Returns the verdict, if a bet was open.
pub fn Book.settle(edit self, arrival: Arrival, plan: Plan) -> Text? {
  bet = try @open.take()
  verdict = if bet.is_won(arrival, plan) {
    @won += 1
    "It did. You have been reading my manual."
  } else {
    @lost += 1
    "It did not. Scholarship is subtle."
  }

  "You bet that it would {bet.prediction()}. {verdict} You {@won}, curator {@lost}."
}
