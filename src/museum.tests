import ./model { Kind, Model, Option, Room }
import ./samples { clutter, museum_of, rooms_of, smooth }

fn layout(museum: Museum) -> List<List<Int>> {
  List.filled_by(museum.plan.galleries.size, at => museum.exhibits(at).map(find => find.number))
}

test "a lone thing gets a gallery at 5 points of difference, and not at 4" {
  expect layout(museum_of([smooth(:tiny, :dull), smooth(:huge, :dull)])) == [[1, 2]]
  expect layout(museum_of([smooth(:tiny, :dull), smooth(:huge, :glossy)])) == [[1], [2]]
}

test "a gallery splits when its oddities add up" {
  var museum = museum_of([smooth(:tiny, :dull), smooth(:tiny, :dull), smooth(:large, :dull)])
  expect layout(museum) == [[1, 2, 3]]
  _ = museum.acquire("thing", smooth(:large, :dull))
  expect layout(museum) == [[1, 2], [3, 4]]
}

test "a missing link merges two galleries" {
  var museum = museum_of([smooth(:tiny, :dull), smooth(:huge, :glossy)])
  link = museum.acquire("link", smooth(:medium, :dull)).find
  expect layout(museum) == [[1, 2, 3]]
  expect museum.plan.galleries[0].centerpiece == link
}

test "identical things never need a second gallery" (traits: Traits) {
  expect museum_of(List.filled(20, traits)).plan.galleries.size == 1
}

fn kind_of(step: Step) -> Kind {
  match step.proposal.revision {
    :close(_) => :closing
    :merge(_, _, _) => :merging
    :recenter(_, _) => :recentering
    :open(_) => :opening
  }
}

fn expect_model_agrees(things: [Traits]) {
  var museum = Museum.new(), expected = Model {}
  for at, traits in things {
    var rooms: List<Room> = if at == 0 {
      [Room { number: 1, center: traits }]
    } else {
      expected.rooms
    }

    steps = museum.acquire("thing", traits).steps
    expect steps.map(step => Option { kind: kind_of(step), rooms: rooms_of(step.after) })
      == expected.drop(traits)
    for step in steps {
      expect rooms_of(step.before) == rooms
      expect step.proposal.saving
        == model.mess(rooms, expected.things) - model.mess(rooms_of(step.after), expected.things)
      rooms = rooms_of(step.after)
    }

    expect rooms_of(museum.plan) == expected.rooms
    for find in museum.finds() {
      expect museum.plan.gallery_of(find).number == model.home(rooms, find.traits).number
    }

    // Of several finds that are alike, the earliest is the centerpiece.
    for gallery in museum.plan.galleries {
      expect things.find(gallery.centerpiece.traits) == gallery.centerpiece.number - 1
    }
  }
}

// The model tries every revision from scratch, which is too slow for hundreds of things.
type Handful = List<Traits> where it.size <= 30

test "each revision is the best one, and none is left undone" (things: Handful) {
  expect_model_agrees(things)
}

test "each revision is the best one in a cluttered house" (seed: u32) {
  expect_model_agrees(clutter(seed, 25))
}

test "each revision is the best one where many things are alike" (seed: u32) {
  expect_model_agrees(samples.lookalikes(seed, 25))
}

// What the last of these things causes, and then each gallery's number and centerpiece.
fn aftermath(nouns: Str) -> Text {
  things = samples.familiar(nouns)
  expect_model_agrees(things)

  var museum = museum_of(things[..things.size - 1])
  kinds = museum.acquire("thing", things[things.size - 1]).steps.map(step => kind_of(step).name)
  left = museum.plan.galleries.map(gallery => "{gallery.number}#{gallery.centerpiece.number}")
  "{kinds.join(", ")}: {left.join(" ")}"
}

// Ties are rare in drawn collections, so here is one of each kind that a search came across.
test "between equally good reorganizations, the vacuum has an order of preference" {
  // Closing comes before merging, and before a new centerpiece.
  expect aftermath("die, key, nickel, hairpin, hairpin") == "opening, closing: 1#1 3#4"
  expect aftermath("stamp, dust bunny, pearl, slipper, battery, hairpin, pen")
    == "opening, closing: 1#2 3#5"

  // Merging comes before a new centerpiece, and that before opening.
  expect aftermath("quarter, soap, marble, grape") == "merging: 1#4"
  expect aftermath("dime, penny, penny") == "recentering: 1#2"

  // Then the earliest find wins, and then the earliest gallery.
  expect aftermath("soap, nail, lego, die") == "merging: 1#3"
  expect aftermath("screw, washer, ring") == "recentering: 1#2"
  expect aftermath("quarter, pencil, nail, necklace") == "opening: 1#1 2#2"
  expect aftermath("necklace, dime, lollipop, key") == "merging, closing: 1#4"
}

test "no piece is more typical of a gallery than its centerpiece" (seed: u32) {
  museum = museum_of(clutter(seed, 40))
  for at, gallery in museum.plan.galleries {
    pieces = museum.exhibits(at).map(find => find.traits)
    spread = pieces.sum(piece => model.difference(gallery.centerpiece.traits, piece))
    for rival in pieces {
      expect spread <= pieces.sum(piece => model.difference(rival, piece))
    }
  }
}

test "names have no say in the galleries" (seed: u32, names: [Text; 5]) {
  things = clutter(seed, 30)
  var named = Museum.new()
  for at, traits in things { _ = named.acquire(names[at % 5], traits) }
  expect layout(named) == layout(museum_of(things))
}

test "a rewound museum has its earlier finds and galleries, and goes on by the rules" (seed: u32) {
  things = clutter(seed, 20)
  var museum = Museum.new(), expected = Model {}
  for at, traits in things {
    before = copy museum
    for mistake in things.last_items(at % 3 + 1) { _ = museum.acquire("mistake", mistake) }
    (last_number, opened) = (museum.finds()[museum.finds().size - 1].number, museum.plan.opened)
    museum = museum.rewound(before.mark()) else panic("it grew from there")
    expect museum.finds() == before.finds() and museum.plan.galleries == before.plan.galleries

    expect museum.acquire("thing", traits).find.number == last_number + 1
    _ = expected.drop(traits)
    expect rooms_of(museum.plan).map(room => room.center) == expected.rooms.map(room => room.center)
    for gallery in museum.plan.galleries {
      expect gallery.number > opened
        or before.plan.galleries.any(was => was.number == gallery.number)
    }
  }
}
