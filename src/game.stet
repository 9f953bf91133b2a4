// A conversation with the curator: one line in, some paragraphs out.
import ./bets { Book }
import ./catalog { Find }
import ./commands { Command, Line, Verb }
import ./description { Confusion, Description }
import ./english
import ./hints
import ./household { Container }
import ./labels
import ./museum { Museum, has_grown, keeps_numbers_used }
import ./news
import ./prose
import ./senses { Sense, Traits }
import ./snapshot { Snapshot }
import ./tour
import ./undo { Chance }

pub const welcome: List<Text> = [
  "MUSEUM UNDER THE SOFA",
  "Whirr. Welcome, and mind your head. I am the curator. I also do the floors.",
  "Drop anything you like, and I will work out what it is. You might `spill purse`, take the "
    + "`tour`, and then on no account `drop earring`. `help` lists the rest.",
  "To keep your museum, `save` it under a name, as in `save attic`. Next time, `open attic`.",
]

const nothing_yet = "The collection consists, so far, of potential. Please drop something."
const no_such_gallery = "No such gallery is open. `galleries` gives their numbers."
const no_such_bet = "Bet on `new`, `split`, `merge`, or the number of a gallery that is open."
const undo_stands_alone = "I cannot undo by name or number. Say `undo` with nothing after it."

pub type Game {
  museum: Museum,
  book: Book,
  chance: Chance = :nothing_fell,
  // A dropped thing that the curator is still asking about. It has no catalog number yet.
  pending: Description? = none,
  pub readonly is_over: Bool = false,
}

pub fn Game.new() -> Game { Game { museum: Museum.new(), book: Book.new() } }

pub fn Game.resume(take saved: Snapshot) -> Game {
  Game { museum: saved.museum, book: saved.book, chance: saved.chance }
}

pub fn Game.snapshot(self) -> Snapshot {
  Snapshot { museum: @museum, book: @book, chance: @chance }
}

pub fn Game.has_finds(self) -> Bool { not @museum.finds().is_empty() }

pub fn Game.welcome_back(self, name: Str) -> List<Text> {
  var lines: List<Text> = [
    "Whirr. Welcome back to \"{name}\".",
    tour.extent(@museum),
    "The score: {@book.score()}",
  ]
  if @book.open is some(bet) {
    lines.push("You have bet that the next drop will {bet.prediction()}.")
  }

  lines
}

// What any one line may do.
spec fn may_follow(before: Game, after: Game) -> Bool {
  keeps_numbers_used(before.museum, after.museum)
    and if after.museum == before.museum {
      // The chance to undo lasts until the museum changes.
      after.chance == before.chance
    } else if has_grown(before.museum, after.museum) {
      // A drop or a spill can be taken back whole, unless it settles a bet.
      if before.book.open is none {
        after.chance == :back_to(before.museum.mark()) and after.book == before.book
      } else {
        after.chance is :settled_bet
      }
    } else {
      // Nothing is lost without using up the chance, and never with a change to the score or a bet.
      before.chance is :back_to(_)
        and after.chance is :used
        and before.book.open is none
        and after.book == before.book
    }
}

pub fn Game.respond(edit self, line: Line) -> List<Text> {
  require not line.needs_files()  // Tests aren't proved, so their calls are checked.
  proved require not line.needs_files()
  claim may_follow(old self, self)

  match line {
    :blank => []
    :unprintable => ["There are control characters caught in my brushes. Plain words, please."]
    :command(command) => @obey(command) catch confusion { [complaint(confusion)] }
    :remark(remark) => @hear_remark(remark) catch confusion { [complaint(confusion)] }
  }
}

fn Game.obey(edit self, command: Command) -> List<Text> {
  proved require not command.verb.needs_files()
  claim may_follow(old self, self)

  argument = command.argument
  match command.verb {
    :drop => @examine(description.parse(argument))
    :spill => @spill(argument)
    :undo if not argument.is_empty() => [undo_stands_alone]
    :undo => @undo()
    :sniff => [sniff(description.parse(argument))]
    :things => familiar_things()
    :tour | :galleries | :catalog | :label | :why | :doubts if @museum.finds().is_empty() => [
      nothing_yet,
    ]
    :tour if argument.is_empty() => tour.of_museum(@museum)
    :tour => tour.of_gallery(@museum, @museum.plan.look_up(argument) else return [no_such_gallery])
    :galleries => tour.directory(@museum)
    :catalog => tour.inventory(@museum)
    :label => @discuss(command, find => labels.label(@museum, find))
    :why => @discuss(command, find => labels.explanation(@museum.plan, find))
    :bet => [@book.place(bets.parse(argument, @museum.plan) else return [no_such_bet])]
    :doubts => hints.doubts(@museum)
    :method => hints.method
    :help => help()
    :quit => {
      @is_over = true
      ["The museum is closing. Returning to dock."]
    }
    :save | :open => panic("a Visit carries these out")
  }
}

// A remark means something only as the answer to a question.
fn Game.hear_remark(edit self, remark: Str) -> List<Text> {
  var thing = copy @pending
    else return ["I have bumped into \"{remark.cut(' ').0}\" and turned around. Try `help`."]
  if remark.lower_ascii() == "cancel" { return @cancel() }

  thing.add_answer(remark)
  @examine(thing)
}

fn Game.cancel(edit self) -> List<Text> {
  @pending = none
  ["Very well. I saw nothing."]
}

fn Game.undo(edit self) -> List<Text> {
  claim @book == old @book
  claim if old @pending is not none { self == Game { ..old self, pending: none } }

  if @pending is not none { return @cancel() }
  @chance.take_back(edit @museum, @book)
}

// Takes the thing in if it's fully described, and otherwise asks the next question about it.
fn Game.examine(edit self, thing: Description) -> List<Text> {
  if thing.first_missing() is some(sense) {
    @pending = thing
    return ["Describe the {sense.name} of \"{thing.name}\", or `cancel`:", "  {choices(sense)}"]
  }

  @let_fall([(thing.name, thing.traits() else panic("no sense is missing"))])
}

fn Game.spill(edit self, name: Str) -> List<Text> {
  container = Container.from_name(name.lower_ascii().trim_prefix("the ")) else return [
    "You could spill the {prose.listed(Container.all.map(box => "{box.name}"), "or")}.",
  ]

  @let_fall(container.contents().map(thing => (Text(thing.noun()), thing.traits())))
}

// One drop or spill, which is what `undo` takes back.
fn Game.let_fall(edit self, things: [(Text, Traits)]) -> List<Text> {
  proved require not things.is_empty()
  claim has_grown(old @museum, @museum) and may_follow(old self, self)
  claim @pending is none and @book.open is none

  @chance = Chance.of_next_fall(@museum, @book)
  var lines = List<Text>()
  for (name, traits) in things { lines.append(@collect(name, traits)) }
  lines
}

fn Game.collect(edit self, name: Str, traits: Traits) -> List<Text> {
  // The score follows the catalog, whatever was announced along the way.
  claim if old @book.open == :new {
    bets.is_scored(old @book, @book, is_won: bets.bears_out_new(old @museum, @museum))
  }

  claim if old @book.open == :split and bets.bears_out_split(old @museum, @museum) {
    bets.is_scored(old @book, @book, is_won: true)
  }

  @pending = none
  arrival = @museum.acquire(name, traits)
  var lines = news.bulletin(@museum, arrival)
  if @book.settle(arrival, @museum) is some(verdict) { lines.push("  {verdict}") }
  lines
}

fn Game.discuss(self, command: Command, comments: fn(Find) -> List<Text>) -> List<Text> {
  if @museum.catalog.look_up(command.marked_argument) is some(find) { return comments(find) }
  ["My catalog has no \"{english.after_article(command.argument) else command.argument}\"."]
}

fn choices(sense: Sense) -> Text { sense.features().map(feature => feature.word()).join(", ") }

fn complaint(confusion: Confusion) -> Text {
  match confusion {
    :no_name => "Name the thing, as in `drop sock` or `sniff earring`."
    :unknown_word(word) => "I have no sensor for \"{word}\". `help` lists what I can sense."
    :adjective_on_place(word) => "A place takes no adjective, so I cannot use \"{word}\" there."
    :contradiction(one, other) => {
      "One {one.sense().name} to a thing, please: {one.word()} or {other.word()}."
    }
  }
}

fn sniff(thing: Description) -> Text {
  traits =
    thing.traits() else return "\"{thing.name}\" is unfamiliar. Drop it, and describe it to me."
  "\"{thing.name}\" would read as {traits.describe()}."
}

fn familiar_things() -> List<Text> {
  Container.all.map(container => {
    "  {container.name}: {container.contents().map(thing => thing.noun()).join(", ")}"
  })
}

fn help() -> List<Text> {
  var lines = usages(Verb.all.filter(verb => not verb.needs_files()))
  lines.push("A museum is lost when you leave, unless it has a name:")
  lines.append(usages(Verb.all.filter(verb => verb.needs_files())))
  lines.push(help_row("save", "hear this museum's name"))
  lines.push(help_row("open", "list the museums in this folder"))
  lines.push("I ask about unfamiliar things. Or describe a thing as you drop it:")
  lines.push("  drop a sticky penny in the kitchen")
  lines.push("  drop kazoo: medium, glossy, smooth, hallway")
  lines.push("I can sense:")
  lines + Sense.all.map(sense => help_row(sense.name, choices(sense)))
}

fn usages(verbs: [Verb]) -> List<Text> { verbs.map(verb => help_row(verb.usage, verb.purpose)) }

fn help_row(term: Str, meaning: Str) -> Text { "  {term.pad_end(16)}{meaning}" }
