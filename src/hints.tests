import ./model { Kind, Model }
import ./samples { clutter, lookalikes, museum_of, smooth }

test "a hint says how near the next split is" {
  things = [smooth(:tiny, :dull), smooth(:tiny, :dull), smooth(:large, :dull)]
  expect doubts(museum_of(things[..2])) == ["Doubts? None. The theory is flawless."]

  said = doubts(museum_of(things))
  expect said[1] == `  I attributed #3 "thing" in pencil.`
  expect said[2].starts_with("  With 2 points more in its favor, I would split Gallery 1")
}

test "a hint says how near the next merger is" {
  said = doubts(museum_of([smooth(:tiny, :dull), smooth(:huge, :glossy)]))
  expect said[1].starts_with("  With 2 points more in its favor, I would close Gallery 1")
}

test "what's hinted at is never already due" (seed: u32) {
  said = doubts(museum_of(clutter(seed, 20))).join("\n")
  expect not said.contains("With 0") and not said.contains("With -")
}

// How a hint should begin, for the best reorganization of these kinds.
fn true_hint(expected: Model, kinds: [Kind]) -> Text? {
  best = copy try expected.options()
    .filter(option => kinds.has(option.kind))
    .min_by(option => model.mess(option.rooms, expected.things))
  short = model.mess(best.rooms, expected.things) - model.mess(expected.rooms, expected.things) + 1
  changed = expected.rooms.filter(room => not best.rooms.has(room))
  idea = match best.kind {
    :opening => {
      rebel = best.rooms[best.rooms.size - 1].center
      "split Gallery {model.home(expected.rooms, rebel).number},"
    }
    :closing => "close Gallery {changed[0].number},"
    else => {
      [one, other] = changed.map(room => room.number) else panic("a merger changes two")
      is_first_kept = best.rooms.any(room => room.number == one)
      "merge Galleries {if is_first_kept { "{one} and {other}" } else { "{other} and {one}" }} "
    }
  }

  "  With {short.with_noun("point", "points")} more in its favor, I would {idea}"
}

test "the hints are of the nearest split and merger, and say how near" (seed: u32) {
  things = each(clutter(seed, 15), lookalikes(seed, 15))
  var expected = Model {}
  for thing in things { _ = expected.drop(thing) }

  said = doubts(museum_of(things)).filter(line => line.starts_with("  With "))
  starts = [true_hint(expected, [:opening]), true_hint(expected, [:closing, :merging])].filter_map(
    hint => hint
  )
  expect said.size == starts.size
  for at, start in starts { expect said[at].starts_with(start) }
}

// If this wording changes, so must rules.stet and the slow model.
test "the method gives the numbers that are proved" {
  said = method.join(" ")
  expect said.contains(
    "1 for each step in size, 1 for each step in shine, 2 for another texture and 1 for another location."
  )
  expect said.contains("Each gallery adds 4 points")
  expect said.contains("one thing that is 5 points from every centerpiece will force my hand")
}

test "the method says why a penny doesn't merge two galleries that it isn't in" {
  things = samples.familiar("hairpin, toothbrush, marble, rubber band, penny")
  rooms = samples.rooms_of(museum_of(things).plan)
  tidier = [rooms[0], model.Room { number: 2, center: things[4] }]
  expect rooms.size == 3 and model.mess(tidier, things) < model.mess(rooms, things)

  said = method.join(" ")
  expect said.contains("A new centerpiece is always one of the gallery's own pieces")
  expect said.contains("In a merger, the gallery that holds it keeps its number")
}

// Where `method` ranks this kind of reorganization in a tie, if it does.
fn stated_rank(kind: Kind) -> Size? {
  rule = try method.first_where(line => line.contains("equally good"))
  rule.bytes.find_bytes(match kind {
    :closing => "closing"
    :merging => "merging"
    :recentering => "a new centerpiece"
    :opening => "opening"
  })
}

test "between equally good kinds of reorganization, the method names the winner" (seed: u32) {
  var museum = Museum.new()
  things = each(clutter(seed, 15), lookalikes(seed, 15))
  for at, traits in things {
    for step in museum.acquire("thing", traits).steps {
      seen = things[..at + 1]
      opened = step.after.galleries[step.after.galleries.size - 1].number - 1
      made = samples.rooms_of(step.after)
      best = Model { things: seen, rooms: samples.rooms_of(step.before), opened }.options()
        .filter(option => model.mess(option.rooms, seen) == model.mess(made, seen))
      expect best.all(option => stated_rank(option.kind) is not none)
      expect best.min_by(option => stated_rank(option.kind) else panic("it's ranked"))?.rooms
        == made
    }
  }
}

test "a thing 5 points from every centerpiece forces the vacuum's hand" (seed: u32) {
  var museum = Museum.new()
  for traits in clutter(seed, 25) {
    nearest = museum.plan.galleries
      .map(gallery => model.difference(gallery.centerpiece.traits, traits))
      .min()
    steps = museum.acquire("thing", traits).steps
    if nearest is some(distance) and distance >= 5 { expect not steps.is_empty() }
  }
}
