import ./model { Room }
import ./samples { clutter, lookalikes, museum_of, rooms_of, smooth }

test "a tour names the typical piece, the rarities and the doubts" {
  museum = museum_of([smooth(:tiny, :dull), smooth(:tiny, :dull), smooth(:large, :dull)])
  expect of_gallery(museum, 0)[2..] == [
    `  On show: #1 "thing", #2 "thing" and #3 "thing".`,
    `  The typical piece is #1 "thing": tiny, dull, smooth, under the sofa. `
      + "Every piece here is dull, smooth and found under the sofa.",
    `  A rarity: #3 "thing" is the newest piece and the largest piece in the museum.`,
    `  A doubtful attribution: #3 "thing" is a full 3 points from its centerpiece.`,
  ]
}

test "a tour shows every find once" (seed: u32) {
  shown = of_museum(museum_of(clutter(seed, 30))).filter(line => line.starts_with("  On show:"))
  for number in 1..=30 { expect shown.join("").count("#{number} ") == 1 }
}

// Judges a printed phrase, such as "the only dull piece", as a visitor would: by looking.
fn is_true(phrase: Str, find: Find, scope: [Find]) -> Bool {
  others = scope.filter(other => other.number != find.number)
  mine = find.traits
  match phrase.words().list() {
    ["the", "oldest", "piece"] => others.all(other => other.number > find.number)
    ["the", "newest", "piece"] => others.all(other => other.number < find.number)
    ["the", "largest", "piece"] => others.all(other => Int(other.traits.size) < Int(mine.size))
    ["the", "smallest", "piece"] => others.all(other => Int(other.traits.size) > Int(mine.size))
    ["the", "shiniest", "piece"] => others.all(other => Int(other.traits.shine) < Int(mine.shine))
    ["the", "dullest", "piece"] => others.all(other => Int(other.traits.shine) > Int(mine.shine))
    ["the", "only", word, _] =>
      scope.filter(piece => piece.traits.describe().contains(word)) == [find]
    else => false
  }
}

fn expect_true_boast(words: Str, find: Find, museum: Museum) {
  for part in words.trim_suffix(".").split_text("; also ") {
    (phrases, some(where_shown)) = part.cut_text(" in ") else panic("a boast has a scope")
    scope = match where_shown {
      "the museum" => copy museum.finds()
      "its gallery" => museum.exhibits(museum.plan.home(find.traits))
      else => panic("unknown scope")
    }

    for phrase in phrases.replace(" and ", ",").split(',') { expect is_true(phrase, find, scope) }
  }
}

test "every boast that's printed is true after every drop" (seed: u32) {
  var museum = Museum.new()
  for traits in clutter(seed, 15) {
    _ = museum.acquire("thing", traits)
    spoken = of_museum(museum)
    for find in museum.finds() {
      for line in labels.label(museum, find) {
        if line.strip_prefix("  It is ") is some(words) { expect_true_boast(words, find, museum) }
      }

      for line in spoken {
        if line.cut_text("{find.tag()} is the ") is (_, some(words)) {
          expect_true_boast("the {words}", find, museum)
        }
      }
    }
  }
}

fn pieces_in(room: Room, museum: Museum) -> List<Find> {
  rooms = rooms_of(museum.plan)
  museum.finds().filter(find => model.home(rooms, find.traits) == room)
}

// What a visitor would see that these pieces share.
fn true_aside(pieces: [Find]) -> Text {
  if pieces.size == 1 { return "Great theories have rested on less." }

  words = pieces.map(piece => piece.traits.describe().split_text(", ").map(word => "{word}"))
  common = words[0]
    .filter(word => words.all(theirs => theirs.has(word)))
    .map(word => if word.has(' ') { "found {word}" } else { word })
  if common.is_empty() {
    return "No one feature unites this gallery. Call it a family resemblance."
  }

  "Every piece here is {listed(common)}."
}

test "a tour is true of each gallery's pieces, what they share and its doubts" (seed: u32) {
  museum = museum_of(each(clutter(seed, 30), lookalikes(seed, 30))[..each(1, 5, 12, 30)])
  rooms = rooms_of(museum.plan)
  for at, room in rooms {
    said = of_gallery(museum, at)
    pieces = pieces_in(room, museum)
    typical = pieces.first_where(piece => piece.traits == room.center) else panic("it's empty")
    expect said[0].contains(" Gallery {room.number}, ")
    expect said[2] == "  On show: {listed(pieces.map(piece => piece.tag()))}."
    expect said[3]
      == "  The typical piece is {typical.tag()}: {room.center.describe()}. {true_aside(pieces)}"
    expect said.filter(line => line.starts_with("  A doubtful")) == pieces.filter_map(piece => {
      "  A doubtful attribution: {piece.tag()} {try model.doubt(rooms, piece.traits)}"
    })
  }
}

fn is_rare(find: Find, scope: [Find]) -> Bool {
  model.honors(find, scope).any(phrase => phrase is not "the oldest piece" | "the newest piece")
}

test "a tour stops at two rarities if it can, and first at the whole museum's" (seed: u32) {
  museum = museum_of(clutter(seed, 20)[..each(4, 9, 20)])
  for at, room in rooms_of(museum.plan) {
    pieces = pieces_in(room, museum)
    rare = pieces.filter(piece => is_rare(piece, museum.finds()) or is_rare(piece, pieces))
    stops = of_gallery(museum, at)
      .filter(line => line.starts_with("  A rarity:") or line.starts_with("  Do not miss"))
    shown = rare.filter(piece => stops.any(line => line.contains(": {piece.tag()} is ")))
    expect stops.size == min(rare.size, 2) and shown.size == stops.size
    expect shown.count(piece => is_rare(piece, museum.finds()))
      == min(rare.count(piece => is_rare(piece, museum.finds())), 2)
  }
}

test "the directory and the catalog agree with the galleries" (seed: u32) {
  museum = museum_of(clutter(seed, 30))
  rooms = rooms_of(museum.plan)
  entries = directory(museum)
  expect entries.size == 2 * rooms.size
  for at, room in rooms {
    expect entries[2 * at].starts_with("Gallery {room.number}, ")
    expect entries[2 * at].contains(" ({pieces_in(room, museum).size} piece")
    expect entries[2 * at + 1].ends_with(": {room.center.describe()}")
  }

  expect inventory(museum) == museum.finds().map(find => {
    "  {find.tag()}, Gallery {model.home(rooms, find.traits).number}: {find.traits.describe()}"
  })
}
