// A conversation with the curator: one line in, some paragraphs out.
import unicode
import ./bets { Book }
import ./catalog { Find }
import ./description { Confusion, Description }
import ./english
import ./hints
import ./household { Container }
import ./labels
import ./museum { Museum, has_grown, keeps_numbers_used }
import ./news
import ./prose
import ./senses { Sense, Traits }
import ./snapshot { Snapshot }
import ./tour
import ./undo { Chance }

pub const welcome: List<Text> = [
  "MUSEUM UNDER THE SOFA",
  "Whirr. Welcome, and mind your head. I am the curator. I also do the floors.",
  "Drop anything you like, and I will work out what it is. You might `spill purse`, take the "
    + "`tour`, and then on no account `drop earring`. `help` lists the rest.",
  "To keep your museum, `save` it under a name, as in `save attic`. Next time, `open attic`.",
]

const nothing_yet = "The collection consists, so far, of potential. Please drop something."
const no_such_gallery = "No such gallery is open. `galleries` gives their numbers."
const no_such_bet = "Bet on `new`, `split`, `merge`, or the number of a gallery that is open."
const undo_stands_alone = "I cannot undo by name or number. Say `undo` with nothing after it."

table Verb  | usage: Str    | purpose: Str {
  drop      | "drop THING"  | "leave something on the floor"
  spill     | "spill BOX"   | "drop a whole purse, toolbox or the like"
  undo      | "undo"        | "take back the latest drop or spill"
  sniff     | "sniff THING" | "see what I would sense, without dropping it"
  things    | "things"      | "list the boxes, and the familiar things in them"
  tour      | "tour [N]"    | "take the tour, or visit Gallery N"
  galleries | "galleries"   | "list the galleries and their centerpieces"
  catalog   | "catalog"     | "list the finds"
  label     | "label FIND"  | "read a label, by catalog number or name"
  why       | "why FIND"    | "hear why it is where it is"
  bet       | "bet OUTCOME" | "predict the next drop: a gallery number, new, split or merge"
  doubts    | "doubts"      | "learn which theories are about to topple"
  method    | "method"      | "learn exactly how I reason"
  help      | "help"        | "show this list"
  quit      | "quit"        | "leave"
}

table alias(word: Str) -> Verb? {
  "?"             => :help
  "exit" or "bye" => :quit
  else            => none
}

// A command that needs files, with the name that was typed after it. A Game only passes it on.
pub type Errand = save(Text) | open(Text)

pub type Game {
  museum: Museum,
  book: Book,
  chance: Chance = :nothing_fell,
  // A dropped thing that the curator is still asking about. It has no catalog number yet.
  pending: Description? = none,
  errand: Errand? = none,
  pub readonly is_over: Bool = false,
}

pub fn Game.new() -> Game { Game { museum: Museum.new(), book: Book.new() } }

pub fn Game.resume(take kept: Snapshot) -> Game {
  Game { museum: kept.museum, book: kept.book, chance: kept.chance }
}

pub fn Game.snapshot(self) -> Snapshot {
  Snapshot { museum: @museum, book: @book, chance: @chance }
}

pub fn Game.has_finds(self) -> Bool { not @museum.finds().is_empty() }

pub fn Game.welcome_back(self, name: Str) -> List<Text> {
  var lines: List<Text> = [
    "Whirr. Welcome back to \"{name}\".",
    tour.extent(@museum),
    "The score: {@book.score()}",
  ]
  if @book.open is some(bet) {
    lines.push("You have bet that the next drop will {bet.prediction()}.")
  }

  lines
}

// The errand that the last line asked for, if any. `respond` has said nothing to such a line.
pub fn Game.take_errand(edit self) -> Errand? { @errand.take() }

// What any one line may do.
spec fn may_follow(before: Game, after: Game) -> Bool {
  keeps_numbers_used(before.museum, after.museum)
    and if after.museum == before.museum {
      // The chance to undo lasts until the museum changes.
      after.chance == before.chance
    } else if has_grown(before.museum, after.museum) {
      // A drop or a spill can be taken back whole, unless it settles a bet.
      if before.book.open is none {
        after.chance == :back_to(before.museum.mark()) and after.book == before.book
      } else {
        after.chance is :settled_bet
      }
    } else {
      // Nothing is lost without using up the chance, and never with a change to the score or a bet.
      before.chance is :back_to(_)
        and after.chance is :used
        and before.book.open is none
        and after.book == before.book
    }
}

pub fn Game.respond(edit self, line: Str) -> List<Text> {
  claim may_follow(old self, self)

  words = unicode.words(line)
  if words.any(word => word.char_list().any(c => c.is_unsafe_to_print())) {
    return ["There are control characters caught in my brushes. Plain words, please."]
  }

  typed = words.join(" ")
  said = english.without_end_marks(typed)
  if said.is_empty() {
    return if typed.starts_with("?") { help() } else { [] }
  }

  (first, rest) = said.cut(' ')
  keyword = first.lower_ascii()
  @errand = errand_of(keyword, rest else "")
  if @errand is not none { return [] }

  verb = Verb.from_name(keyword) else alias(keyword)
  {
    if verb is some(known) {
      @obey(known, words[1..].join(" "))
    } else if @pending is some(thing) {
      @hear_answer(thing, said)
    } else {
      ["I have bumped into \"{first}\" and turned around. Try `help`."]
    }
  } catch confusion {
    [complaint(confusion)]
  }
}

fn errand_of(keyword: Str, name: Str) -> Errand? {
  match keyword {
    "save" => :save(name)
    "open" => :open(name)
    else => none
  }
}

// `typed` is what follows the verb. It still has any marks at its end, which a find's name may too.
fn Game.obey(edit self, verb: Verb, typed: Str) -> List<Text> {
  claim may_follow(old self, self)

  rest = english.without_end_marks(typed)
  match verb {
    :drop => @examine(description.parse(rest))
    :spill => @spill(rest)
    :undo if not rest.is_empty() => [undo_stands_alone]
    :undo => @undo()
    :sniff => [sniff(description.parse(rest))]
    :things => familiar_things()
    :tour | :galleries | :catalog | :label | :why | :doubts if @museum.finds().is_empty() => [
      nothing_yet,
    ]
    :tour if rest.is_empty() => tour.of_museum(@museum)
    :tour => tour.of_gallery(@museum, @museum.plan.look_up(rest) else return [no_such_gallery])
    :galleries => tour.directory(@museum)
    :catalog => tour.inventory(@museum)
    :label => @discuss(typed, find => labels.label(@museum, find))
    :why => @discuss(typed, find => labels.explanation(@museum.plan, find))
    :bet => [@book.place(bets.parse(rest, @museum.plan) else return [no_such_bet])]
    :doubts => hints.doubts(@museum)
    :method => hints.method
    :help => help()
    :quit => {
      @is_over = true
      ["The museum is closing. Returning to dock."]
    }
  }
}

fn Game.hear_answer(edit self, take thing: Description, answer: Str) -> List<Text> {
  if answer.lower_ascii() == "cancel" { return @cancel() }

  thing.add_answer(answer)
  @examine(thing)
}

fn Game.cancel(edit self) -> List<Text> {
  @pending = none
  ["Very well. I saw nothing."]
}

fn Game.undo(edit self) -> List<Text> {
  claim @book == old @book
  claim if old @pending is not none { self == Game { ..old self, pending: none } }

  if @pending is not none { return @cancel() }
  @chance.take_back(edit @museum, @book)
}

// Takes the thing in if it's fully described, and otherwise asks the next question about it.
fn Game.examine(edit self, thing: Description) -> List<Text> {
  if thing.first_missing() is some(sense) {
    @pending = thing
    return ["Describe the {sense.name} of \"{thing.name}\", or `cancel`:", "  {choices(sense)}"]
  }

  @let_fall([(thing.name, thing.traits() else panic("no sense is missing"))])
}

fn Game.spill(edit self, name: Str) -> List<Text> {
  container = Container.from_name(name.lower_ascii().trim_prefix("the ")) else return [
    "You could spill the {prose.listed(Container.all.map(box => "{box.name}"), "or")}.",
  ]

  @let_fall(container.contents().map(thing => (Text(thing.noun()), thing.traits())))
}

// One drop or spill, which is what `undo` takes back.
fn Game.let_fall(edit self, things: [(Text, Traits)]) -> List<Text> {
  proved require not things.is_empty()
  claim has_grown(old @museum, @museum) and may_follow(old self, self)
  claim @pending is none and @book.open is none

  @chance = Chance.of_next_fall(@museum, @book)
  var lines = List<Text>()
  for (name, traits) in things { lines.append(@collect(name, traits)) }
  lines
}

fn Game.collect(edit self, name: Str, traits: Traits) -> List<Text> {
  // The score follows the catalog, whatever was announced along the way.
  claim if old @book.open == :new {
    bets.is_scored(old @book, @book, is_won: bets.bears_out_new(old @museum, @museum))
  }

  claim if old @book.open == :split and bets.bears_out_split(old @museum, @museum) {
    bets.is_scored(old @book, @book, is_won: true)
  }

  @pending = none
  arrival = @museum.acquire(name, traits)
  var lines = news.bulletin(@museum, arrival)
  if @book.settle(arrival, @museum) is some(verdict) { lines.push("  {verdict}") }
  lines
}

fn Game.discuss(self, typed: Str, remarks: fn(Find) -> List<Text>) -> List<Text> {
  if @museum.catalog.look_up(typed) is some(find) { return remarks(find) }

  wanted = english.without_end_marks(typed)
  ["My catalog has no \"{english.after_article(wanted) else wanted}\"."]
}

fn choices(sense: Sense) -> Text { sense.features().map(feature => feature.word()).join(", ") }

fn complaint(confusion: Confusion) -> Text {
  match confusion {
    :no_name => "Name the thing, as in `drop sock` or `sniff earring`."
    :unknown_word(word) => "I have no sensor for \"{word}\". `help` lists what I can sense."
    :adjective_on_place(word) => "A place takes no adjective, so I cannot use \"{word}\" there."
    :contradiction(one, other) => {
      "One {one.sense().name} to a thing, please: {one.word()} or {other.word()}."
    }
  }
}

fn sniff(thing: Description) -> Text {
  traits =
    thing.traits() else return "\"{thing.name}\" is unfamiliar. Drop it, and describe it to me."
  "\"{thing.name}\" would read as {traits.describe()}."
}

fn familiar_things() -> List<Text> {
  Container.all.map(container => {
    "  {container.name}: {container.contents().map(thing => thing.noun()).join(", ")}"
  })
}

fn help() -> List<Text> {
  var lines = Verb.all.map(verb => "  {verb.usage.pad_end(16)}{verb.purpose}")
  lines.push("A museum is lost when you leave, unless it has a name:")
  lines.push("  save NAME       keep this museum, and every later change, as NAME.museum")
  lines.push("  open NAME       reopen one. Or give its name when you start me")
  lines.push("  save            hear this museum's name")
  lines.push("  open            list the museums in this folder")
  lines.push("I ask about unfamiliar things. Or describe a thing as you drop it:")
  lines.push("  drop a sticky penny in the kitchen")
  lines.push("  drop kazoo: medium, glossy, smooth, hallway")
  lines.push("I can sense:")
  lines + Sense.all.map(sense => "  {sense.name.pad_end(16)}{choices(sense)}")
}
