import ./conversation { Curator }
import ./game { Game }
import ./household { Container }
import ./samples { clutter }
import ./senses { Traits }

fn taking_back(tags: Str, extent: Str) -> Text {
  "Beep, beep. Reversing. I take back {tags}.\nThe collection stands at {extent}."
}

fn expect_refusal(edit play: Game, line: Str, reason: Str) {
  before = copy play
  reply = play.hear(line)
  expect reply.starts_with("I cannot undo") and reply.contains(reason)
  expect play == before
}

test "the earring is taken back, once, and the theory of coins returns" {
  var play = Game.new().after(["spill purse", "drop earring"])
  expect play.hear("undo") == taking_back(`#6 "earring"`, "5 pieces in 1 gallery")
  [heading, centerpiece] = play.paragraphs("galleries") else panic("there is one gallery")
  expect heading.starts_with("Gallery 1,") and centerpiece.starts_with(`  around #2 "nickel"`)
  expect play.hear("label 3").contains("the smallest piece in the museum")
  expect play.hear("label earring") == `My catalog has no "earring".`
  expect_refusal(edit play, "undo", "taken back already")
  expect play.paragraphs("catalog").size == 5
}

test "a gallery that the drop closed returns" {
  var play = Game.new().after(["drop pen", "drop screw", "drop paperclip", "tour", "why 2"])
  expect play.hear("Undo!") == taking_back(`#3 "paperclip"`, "2 pieces in 2 galleries")
  rows = play.paragraphs("galleries")
  expect rows.size == 4
  expect rows[0].starts_with("Gallery 1,") and rows[1].starts_with(`  around #1 "pen"`)
  expect rows[2].starts_with("Gallery 2,") and rows[3].starts_with(`  around #2 "screw"`)
}

test "a spill is taken back whole" {
  var play = Game.new().after(["spill purse"])
  first_tour = play.hear("tour")
  _ = play.hear("spill toolbox")
  tags = play.snapshot().museum.finds()[5..].map(find => find.tag())
  expect tags.size == 7 and tags[0] == `#6 "screw"` and tags[6] == `#12 "tape"`
  expect play.hear("undo") == taking_back(listed(tags), "5 pieces in 1 gallery")
  expect play.hear("tour") == first_tour
}

test "the first find can be taken back, but not by its name or number" {
  var play = Game.new()
  new_catalog = play.hear("catalog")
  expect_refusal(edit play, "undo", "nothing to take back")
  _ = play.hear("drop sock")
  expect_refusal(edit play, each("undo sock", "undo 1", "undo ! all"), "nothing after it")
  expect play.hear("undo") == taking_back(`#1 "sock"`, "0 pieces in 0 galleries")
  expect play.hear("catalog") == new_catalog
}

test "a bet that's open or just settled rules out an undo" {
  var play = Game.new().after(["drop penny", "bet new"])
  expect_refusal(edit play, "undo", "a bet is open")
  expect play.hear("drop sock").ends_with("You 1, curator 0.")
  expect_refusal(edit play, "undo", "settled a bet")
  expect play.paragraphs("catalog").size == 2

  _ = play.hear("drop dime")
  expect play.hear("undo").contains(`I take back #3 "dime".`)
}

test "a spill can't be taken back if its first find settled a bet, won or lost" {
  var play = Game.new().after([each("bet new", "bet merge"), "spill purse"])
  expect_refusal(edit play, "undo", "settled a bet")
}

test "in answer to a question, undo only cancels" {
  var play = Game.new().after(["drop penny", each("", "bet new"), "drop kazoo"])
  expect_refusal(edit play, "undo kazoo", "nothing after it")
  var canceled = copy play
  expect play.hear("undo") == canceled.hear("cancel") and play == canceled
}

test "the drop before a canceled question can still be taken back" {
  var play = Game.new().after(["drop penny", "drop kazoo", "undo"])
  expect play.hear("catalog").starts_with(`  #1 "penny"`)
  expect play.hear("undo") == taking_back(`#1 "penny"`, "0 pieces in 0 galleries")
}

test "a thing that was asked about is taken back, and its question doesn't return" {
  var play = Game.new().after(["drop penny", "drop big shiny soft kazoo", "hallway"])
  expect play.hear("undo") == taking_back(`#2 "big shiny soft kazoo"`, "1 piece in 1 gallery")
  expect play.hear("hallway").contains("bumped into")
}

test "a line that adds no find or bet leaves the chance to undo" {
  line = each("drop", "drop dime: tiny, huge", "spill beans", "sniff dime", "bet 9", "doubts", "?")
  var play = Game.new().after(["drop sock", line])
  expect play.hear("undo").contains(`I take back #1 "sock".`)
}

test "no later find or gallery gets a number that was taken back" {
  var play = Game.new().after(["spill purse", "drop earring", "undo"])
  news = play.hear("drop earring")
  expect news.starts_with(`Ow. #7 "earring"`) and news.contains("I open Gallery 3,")
  expect play.hear("label 6") == `My catalog has no "6".`
  expect play.hear("label 7").contains("newest")
  expect play.hear("undo") == taking_back(`#7 "earring"`, "5 pieces in 1 gallery")
}

// All that the curator will say about the collection, up to this catalog or gallery number.
fn survey(edit play: Game, numbers: Int) -> List<Text> {
  var lines: List<Text> = ["catalog", "galleries", "tour", "doubts", "label", "why", "label slip"]
  for number in 1..=numbers {
    lines.extend(["tour {number}", "label {number}", "why {number}"])
  }

  lines.map(line => play.hear(line))
}

type Slip = drop(Traits) | spill(Container)

test "whatever is taken back, the curator says what it said before" (seed: u32, slips: [Slip; 4]) {
  var play = Game.new()
  for at, slip in slips {
    before = survey(edit play, 50)
    book = play.snapshot().book
    _ = play.hear(match slip {
      :drop(traits) => "drop slip: {traits.describe()}"
      :spill(box) => "spill {box.name}"
    })

    expect play.hear("undo").contains("I take back")
    expect survey(edit play, 50) == before and play.snapshot().book == book

    _ = play.hear("bet new")
    for traits in clutter(seed, 12)[3 * at..3 * at + 3] {
      _ = play.hear("drop thing: {traits.describe()}")
    }
  }
}
