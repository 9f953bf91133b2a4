// The player's predictions of what the next drop will do.
import ./floor_plan { Plan }
import ./museum { Arrival }

pub type Bet = gallery(number: Int) | new | split | merge

pub fn parse(text: Str, plan: Plan) -> Bet? {
  match text.lower_ascii() {
    "new" => :new
    "split" => :split
    "merge" | "merger" => :merge
    else => :gallery(plan.galleries[try plan.look_up(text)].number)
  }
}

// Completes "The next drop will ...".
pub fn Bet.prediction(self) -> Text {
  match self {
    :gallery(number) => "end up in Gallery {number}"
    :new => "get a new gallery to itself"
    :split => "cause a split"
    :merge => "cause a merger"
  }
}

// `plan` is the one that the arrival has left behind.
pub fn Bet.is_won(self, arrival: Arrival, plan: Plan) -> Bool {
  openings = arrival.steps.filter(step => step.proposal.revision is :open(_))
  match self {
    :gallery(number) => plan.gallery_of(arrival.find).number == number
    :new => arrival.find.number == 1 or openings.any(step => step.moves.is_empty())
    :split => openings.any(step => not step.moves.is_empty())
    :merge => arrival.steps.any(step => step.proposal.revision is :close(_) | :merge(_, _, _))
  }
}

pub type Book { open: Bet? = none, won: Int = 0, lost: Int = 0 }

pub fn Book.new() -> Book { Book {} }

// This replaces any bet that's still open.
pub fn Book.place(edit self, bet: Bet) -> Text {
  @open = bet
  "You say that the next drop will {bet.prediction()}. I am not so predictable."
}

// Returns the verdict, if a bet was open.
pub fn Book.settle(edit self, arrival: Arrival, plan: Plan) -> Text? {
  bet = try @open.take()
  verdict = if bet.is_won(arrival, plan) {
    @won += 1
    "It did. You have been reading my manual."
  } else {
    @lost += 1
    "It did not. Scholarship is subtle."
  }

  "You bet that it would {bet.prediction()}. {verdict} You {@won}, curator {@lost}."
}
