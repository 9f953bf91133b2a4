import io
import system { FakeDisk }
import ./conversation { Curator }
import ./disks { Delay, Faults, museum_in }
import ./household { Container, Thing }
import ./samples { first_format_file }
import ./senses { Traits }

with Fs, Disk, FileInfo, FileControl = FakeDisk.new()

fn find_count_in(file: Str) -> Int? { (try museum_in(file)).museum.finds().size }

test "without a name, no file is touched" {
  var stay = Visit.new().after(["spill purse", "bet new", "drop sock", "tour"])
  expect stay.hear("save").starts_with("This museum has no name")
  expect Fs.changes_tried == 0
}

test "a museum keeps itself under its latest name, even if it was empty" {
  var stay = Visit.new().after(["SAVE Before."])
  expect find_count_in("before.museum") == 0
  for line in ["spill purse", "save after", "drop earring"] { _ = stay.hear(line) }
  expect find_count_in("before.museum") == 5 and find_count_in("after.museum") == 6

  files = copy Fs.files
  expect stay.hear("save before") == `I cannot save as "before". That name is taken.`
  expect stay.hear(each("save", "save After")).starts_with(`This museum is saved as "after"`)
  expect Fs.files == files
}

test "a name that's refused makes no file" {
  var stay = Visit.new().after(["drop sock"])
  name = each("../socks", "my socks", "s".repeat(41))
  expect stay.hear("save {name}").starts_with("I cannot save as \"{name}\". A name is 1 to 40 ")
  expect Fs.changes_tried == 0 and stay.vault is none
}

test "looking around doesn't change the file" {
  var stay = Visit.new().after(["save coins", "spill purse", "bet new"])
  changes = Fs.changes_tried
  for line in ["tour", "catalog", "why", "doubts", "bet 9", "drop kazoo", "big", "cancel", "quit"] {
    _ = stay.hear(line)
  }

  expect Fs.changes_tried == changes
}

test "a change that can't be kept is as if it hadn't been typed" {
  var stay = Visit.new().after(["save coins", "drop penny", "bet new", "drop big shiny soft kazoo"])
  before = copy stay.game
  files = copy Fs.files
  Fs.free_bytes = 0
  expect stay.hear(each("spill laundry", "drop sock", "hallway", "bet split"))
    == `That could not be kept in "coins", so it never happened. The disk is full.`
  expect stay.game == before and Fs.files == files
}

test "an undo that can't be kept can be tried again" {
  var stay = Visit.new().after(["save coins", "spill purse", "drop earring"])
  Fs.free_bytes = 0
  expect stay.hear(each("undo", "drop sock")).starts_with("That could not be kept")
  expect stay.respond("catalog").size == 6 and find_count_in("coins.museum") == 6

  Fs.free_bytes = 1_000_000
  expect stay.hear("undo").contains(`I take back #6 "earring".`)
  expect find_count_in("coins.museum") == 5
}

test "an undo that's refused, or only cancels, doesn't change the file" {
  var stay = Visit.new().after(["save coins", "spill purse", "undo"])
  changes = Fs.changes_tried
  for line in ["undo", "undo sock", "drop kazoo", "undo"] { _ = stay.hear(line) }
  expect Fs.changes_tried == changes
}

test "a copy has its own chance to undo" {
  var stay = Visit.new().after(["spill purse", "drop earring", "save before", "save after"])
  expect stay.hear("undo").contains(`I take back #6 "earring".`)
  expect stay.hear("open before").contains("6 pieces in 2 galleries")
  expect stay.hear("undo").contains(`I take back #6 "earring".`)
}

test "a museum that has had everything taken back reopens, however often" {
  var stay = Visit.new().after(["save coins"])
  for _ in 0..5 {
    for line in ["spill toolbox", "undo"] { _ = stay.hear(line) }
    expect stay.hear("open coins").contains("0 pieces in 0 galleries")
  }

  expect stay.hear("drop sock").contains(`#36 "sock"`)
}

test "a museum in the first format has nothing to take back at first" {
  Fs.files["desk.museum"] = first_format_file()
  var stay = Visit.new().after(["open desk"])
  expect stay.hear("undo") == "I cannot undo. There is nothing to take back."
  expect Fs.files.get("desk.museum") == first_format_file()
  _ = stay.hear("drop towel")
  expect stay.hear("undo").contains(`I take back #4 "towel".`)
}

test "a save that fails leaves the name as it was" {
  var stay = Visit.new().after(["save coins", "drop penny"])
  Fs.free_bytes = 0
  expect stay.hear("save socks") == `I cannot save as "socks". The disk is full.`

  Fs.free_bytes = 1_000_000
  _ = stay.hear("drop sock")
  expect find_count_in("coins.museum") == 2 and vault.names() == ["coins"]
}

test "a plot can be tried on a copy" {
  var stay = Visit.new().after(["spill purse", "save before", "save after", "drop earring"])
  expect stay.hear("open before").contains("5 pieces in 1 gallery")
  expect stay.hear("drop sock").contains(`#6 "sock"`)
  expect stay.hear("open after").contains("6 pieces in 2 galleries")
  expect stay.hear("label 6").starts_with(`#6 "earring"`)
  expect stay.hear("open") == `You could open "after" or "before".`
}

test "the welcome back has the name, the size, the score and any bet" {
  var stay = Visit.new().after(["save empty", "bet new", "save coins", "spill purse", "bet 1"])
  expect stay.respond("Open COINS!") == [
    `Whirr. Welcome back to "coins".`,
    "The collection stands at 5 pieces in 1 gallery.",
    "The score: You 1, curator 0.",
    "You have bet that the next drop will end up in Gallery 1.",
  ]
  expect stay.hear("open empty").contains("0 pieces in 0 galleries")
}

test "finds that have no name aren't given up, though a bet is" {
  expect Visit.new().hear("open") == "There are no museums in this folder."
  _ = Visit.new().after(["save coins"])
  expect Visit.new().after(["bet new"]).hear("open coins").ends_with("You 0, curator 0.")

  var stay = Visit.new().after(["drop sock"])
  expect stay.hear("open coins").starts_with(`I cannot open "coins". The finds here would be lost.`)
  expect stay.hear("open") == `You could open "coins".`
  expect stay.respond("catalog") == [`  #1 "sock", Gallery 1: large, dull, soft, in the bedroom`]
  _ = stay.hear("save socks")
  expect stay.hear("open coins").contains("Welcome back")
}

test "an open that's refused leaves the museum, its name and its question" {
  var other = Visit.new().after(["save busy"])
  var stay = Visit.new().after(["save coins", "drop penny", "drop kazoo"])
  Fs.files["torn.museum"] = [1]
  is_intact = each(true, false)
  if not is_intact { Fs.files["coins.museum"] = [2] }
  before = copy stay.game
  (name, why) = if is_intact {
    each(("busy", reason(:in_use)), ("torn", reason(:damaged)), ("nowhere", reason(:missing)))
  } else {
    each(
      (each("busy", "torn", "nowhere"), Text(Risk.stranded_finds.warning)),
      ("coins", reason(:damaged)),
      ("../coins", reason(:bad_name)),
    )
  }

  expect stay.hear("open {name}") == "I cannot open \"{name}\". {why}"
  expect stay.game == before and stay.vault?.name == "coins"
  expect other.hear("drop sock").contains("#1")
}

test "a question outlasts a save, but not an open" {
  var stay = Visit.new().after(["drop kazoo", "save attic"])
  expect stay.hear("medium, glossy, smooth, hallway").contains(`#1 "kazoo"`)
  for line in ["drop gizmo", "open attic"] { _ = stay.hear(line) }
  expect stay.hear("tiny").contains("bumped into")
}

test "save and open are read as any command is, and leave a question open" {
  var stay = Visit.new().after(["drop kazoo"])
  expect stay.hear("save!").starts_with("This museum has no name")
  expect stay.hear("open ?") == "There are no museums in this folder."
  expect stay.hear("SAVE Attic ...").starts_with(`This museum is saved as "attic"`)
  expect stay.hear("Open.") == `You could open "attic".`

  files = copy Fs.files
  expect stay.hear("{each("save", "open")} lo\u{1b}ft")
    == "There are control characters caught in my brushes. Plain words, please."
  expect Fs.files == files
  expect stay.hear("tiny, shiny, smooth, hallway").contains(`#1 "kazoo"`)
}

fn copy_file(from: Str, to: Str) { Fs.files[to] = Fs.files.get(from) else panic("no such file") }

test "the latest file is safe when it's put back after a look at a backup" {
  var stay = Visit.new().after(["save attic", "drop penny"])
  copy_file("attic.museum", "backup")
  _ = stay.hear("spill toolbox")
  io.rename("attic.museum", "latest")
  copy_file("backup", "attic.museum")
  expect stay.hear("open attic").contains("1 piece ")

  latest = copy Fs.files["latest"]
  io.rename("latest", "attic.museum")
  for line in ["drop sock", "bet new"] {
    expect stay.hear(line).contains("it never happened. Something else has changed its file.")
  }

  expect Fs.files.get("attic.museum") == latest
  expect stay.hear("open attic").contains("8 pieces")
  expect stay.hear("drop sock").contains(`#9 "sock"`)
}

test "a museum whose file was replaced isn't called saved, or given up" {
  var stay = Visit.new().after(["save loft", "save attic", "spill purse"])
  copy_file("loft.museum", "attic.museum")
  for line in ["save", "save attic"] {
    expect stay.hear(line)
      .starts_with(`This museum, "attic", is not saved. Something else has changed its file.`)
  }

  expect stay.hear("open loft").starts_with(`I cannot open "loft". The finds here would be lost`)
  expect stay.hear("save coins").starts_with(`This museum is saved as "coins"`)
  expect stay.hear("open loft").contains("0 pieces")
  expect stay.hear("open coins").contains("5 pieces")
  expect Fs.files["attic.museum"] == Fs.files["loft.museum"]
}

test "save writes nothing while the file holds the museum, even in the first format" {
  Fs.files["desk.museum"] = first_format_file()
  var stay = Visit.new().after(["save loft", "open desk"])
  changes = Fs.changes_tried
  expect stay.hear(each("save", "save desk")).starts_with(`This museum is saved as "desk"`)
  expect Fs.changes_tried == changes
  expect stay.hear("open loft").contains("Welcome back")
}

test "a museum with no finds can be left, whatever has become of its file" {
  var stay = Visit.new().after(["save loft", "save attic", "bet new"])
  if each(true, false) { io.remove("attic.museum") } else { Fs.files["attic.museum"] = [1] }
  expect stay.hear("open loft").contains("Welcome back")
}

type Turn =
  | drop(Thing)
  | invent(Text, Traits)
  | spill(Container)
  | bet(Int)
  | bet_on(Outcome)
  | undo

type Outcome = new | split | merge
type Turns = List<Turn> where it.size <= 12

fn Turn.line(self) -> Text {
  match self {
    :drop(thing) => "drop {thing.noun()}"
    :invent(name, traits) => "drop {name}: {traits.describe()}"
    :spill(box) => "spill {box.name}"
    :bet(number) => "bet {number % 4}"
    :bet_on(outcome) => "bet {outcome.name}"
    :undo => "undo"
  }
}

test "leaving and reopening after every line changes no reply" (turns: Turns) {
  var stayed = Game.new()
  _ = Visit.new().after(["save kept"])
  looks: List<Text> = ["tour", "catalog", "doubts", "label", "why"]
  for line in turns.map(turn => turn.line()) + looks + ["undo", "drop sock"] + looks {
    var returned = Visit.new()
    expect returned.hear("open kept").contains("Welcome back")
    expect returned.respond(line) == stayed.paragraphs(line)
  }
}

test "any name that a find can be given can be reopened" (parts: List<Text>, traits: Traits) {
  name = parts.join(each("", " ", `"`, ",", "\u{a0}", ` " `))
  var stay = Visit.new().after(["save kept", "drop {name}: {traits.describe()}"])
  before = stay.game.snapshot()
  expect stay.hear("open kept").contains("Welcome back") and stay.game.snapshot() == before
}

type Title = attic | loft | coins
type Request = play(Turn) | save(Title?) | open(Title)
type Event = ask(Request, Faults) | remove_file | damage_file | replace_file(Title)
type Events = List<Event> where it.size <= 12

fn Request.line(self) -> Text {
  match self {
    :play(turn) => turn.line()
    :save(title) => "save {title?.name else ""}"
    :open(title) => "open {title.name}"
  }
}

fn Visit.file(self) -> Text { "{@vault?.name else panic("it has a name")}.museum" }

fn expect_no_false_comfort(events: [Event]) {
  var stay = Visit.new().after(["save loft", "save attic", "drop penny"])
  for event in events {
    (file, shown) = (stay.file(), stay.game.snapshot())
    match event {
      :remove_file => io.remove("./{file}")
      :damage_file => Fs.files[file] = [1]
      :replace_file(title) => if Fs.files.has("{title.name}.museum") {
        copy_file("{title.name}.museum", file)
      }
      :ask(request, faults) => {
        Fs.failing_changes = faults.map(delay => Int(delay))
        reply = stay.hear(request.line())
        Fs.failing_changes = []
        if reply.contains("is saved") { expect museum_in(stay.file()) == shown }
        if request is :save(_) { expect stay.game.snapshot() == shown }
        if request is :open(_) and stay.file() != file and not shown.museum.finds().is_empty() {
          expect museum_in(file) == shown
        }
      }
    }
  }
}

test "a museum is called saved, or its finds are left, only if its file holds it" (events: Events) {
  expect_no_false_comfort(events + [:ask(each(Request.save(none), Request.open(:loft)), [])])
}

test "a file that has kept a refused change doesn't count as holding the museum" {
  Fs.supports_swaps = each(true, false)
  faults: Faults = [Delay(each(0..8)), Delay(each(0..3))]
  expect_no_false_comfort([
    :ask(:play(each(Turn.undo, Turn.drop(:sock))), faults),
    :ask(each(Request.save(none), Request.open(:loft)), []),
  ])
}
