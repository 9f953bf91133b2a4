import system { FakeDisk }
import ./snapshot

with Fs, Disk, FileInfo, FileControl = FakeDisk.new()

fn Visit.hear(edit self, line: Str) -> Text { @respond(line).join("\n") }

fn visit_after(lines: [Str]) -> Visit {
  var stay = Visit.new()
  for line in lines { _ = stay.respond(line) }
  stay
}

fn pieces_in(file: Str) -> Int? {
  (try snapshot.decode(try Fs.files.get(file))).museum.finds().size
}

test "without a name, no file is touched" {
  var stay = visit_after(["spill purse", "bet new", "drop sock", "tour"])
  expect stay.hear("save").starts_with("This museum has no name")
  expect Fs.changes_tried == 0
}

test "a museum keeps itself under its latest name, even if it was empty" {
  var stay = visit_after(["SAVE Before."])
  expect pieces_in("before.museum") == 0
  for line in ["spill purse", "save after", "drop earring"] { _ = stay.hear(line) }
  expect pieces_in("before.museum") == 5 and pieces_in("after.museum") == 6

  files = copy Fs.files
  expect stay.hear("save before") == `I cannot save as "before". That name is taken.`
  expect stay.hear(each("save", "save After")).starts_with(`This museum is saved as "after"`)
  expect Fs.files == files
}

test "a name that's refused makes no file" {
  var stay = visit_after(["drop sock"])
  name = each("../socks", "my socks", "s".repeat(41))
  expect stay.hear("save {name}").starts_with("I cannot save as \"{name}\". A name is 1 to 40 ")
  expect Fs.changes_tried == 0 and stay.vault is none
}

test "looking around doesn't change the file" {
  var stay = visit_after(["save coins", "spill purse", "bet new"])
  changes = Fs.changes_tried
  for line in ["tour", "catalog", "why", "doubts", "bet 9", "drop kazoo", "big", "cancel", "quit"] {
    _ = stay.hear(line)
  }

  expect Fs.changes_tried == changes
}

test "a change that can't be kept is as if it hadn't been typed" {
  var stay = visit_after(["save coins", "drop penny", "bet new", "drop big shiny soft kazoo"])
  before = copy stay.game
  files = copy Fs.files
  Fs.free_bytes = 0
  expect stay.hear(each("spill laundry", "drop sock", "hallway", "bet split"))
    == `That could not be kept in "coins", so it never happened. The disk is full.`
  expect stay.game == before and Fs.files == files
}

test "a save that fails leaves the name as it was" {
  var stay = visit_after(["save coins", "drop penny"])
  Fs.free_bytes = 0
  expect stay.hear("save socks") == `I cannot save as "socks". The disk is full.`

  Fs.free_bytes = 1_000_000
  _ = stay.hear("drop sock")
  expect pieces_in("coins.museum") == 2 and vault.names() == ["coins"]
}
