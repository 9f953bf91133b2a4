import ./model
import ./samples { clutter, lookalikes, museum_of, rooms_of, smooth }

fn sample() -> Museum {
  museum_of([
    smooth(:tiny, :dull),
    smooth(:tiny, :dull),
    smooth(:huge, :dull),
    smooth(:huge, :dull),
    smooth(:medium, :shiny),
  ])
}

test "a label gives the find's gallery, its distinctions and any doubt" {
  museum = sample()
  expect label(museum, museum.finds()[4]) == [
    `#5 "thing": medium, shiny, smooth, under the sofa.`,
    "  On show in Gallery 1, Somber Seeds of the Undersofa.",
    "  Such things are thought to be the seeds of future floor tiles.",
    "  It is the newest piece, the shiniest piece and the only medium piece in the museum; "
      + "also the largest piece in its gallery.",
    "  Attribution doubtful: it would fit Gallery 2 just as well.",
  ]
  expect label(museum, museum.finds()[1]).size == 3
}

test "doubt begins at 3 points from the centerpiece" {
  museum = museum_of([smooth(:tiny, :dull), smooth(:large, :dull), smooth(:tiny, :shiny)])
  expect doubt(museum.plan, museum.finds()[1]) == "is a full 3 points from its centerpiece"
  expect doubt(museum.plan, museum.finds()[2]) is none
}

test "an explanation shows the sums, sense by sense" {
  museum = sample()
  expect explanation(museum.plan, museum.finds()[4]) == [
    `#5 "thing" is medium, shiny, smooth, under the sofa. I measure the differences:`,
    `  From #1 "thing" of Gallery 1, 4 points: medium against tiny (2), shiny against dull (2).`,
    `  From #3 "thing" of Gallery 2, 4 points: medium against huge (2), shiny against dull (2).`,
    "A tie goes to the gallery that opened first, so it belongs in Gallery 1.",
  ]
  expect explanation(museum.plan, museum.finds()[3]).last()
    == "No other centerpiece comes as close, so it belongs in Gallery 2."
}

// Checks a sum such as "3 points: tiny against small (1), soft against rough (2)."
fn expect_true_sum(sum: Str, thing: Traits, center: Traits) {
  pairs = [
    (thing.size.name, center.size.name, Traits { ..thing, size: center.size }),
    (thing.shine.name, center.shine.name, Traits { ..thing, shine: center.shine }),
    (thing.texture.name, center.texture.name, Traits { ..thing, texture: center.texture }),
    (thing.location.name, center.location.name, Traits { ..thing, location: center.location }),
  ]
  terms = pairs
    .filter(((mine, theirs, _)) => mine != theirs)
    .map(
      ((mine, theirs, altered)) => "{mine} against {theirs} ({model.difference(thing, altered)})"
    )

  total = model.difference(thing, center).with_noun("point", "points")
  expect sum
    == "{total}: {if thing == center { "alike to every sensor" } else { terms.join(", ") }}."
}

test "every explanation gives the real sums, from the nearest galleries" (seed: u32) {
  museum = museum_of(clutter(seed, 30)[..each(2, 6, 30)])
  rooms = rooms_of(museum.plan)
  for find in museum.finds() {
    said = explanation(museum.plan, find)
    var unshown = copy rooms, distances = List<Int>()
    expect said.size == min(rooms.size, 3) + 2
    for line in said[1..said.size - 1] {
      nearest = model.home(unshown, find.traits)
      centerpiece = museum.finds().first_where(piece => piece.traits == nearest.center)
      start = "  From {centerpiece?.tag() else "nothing"} of Gallery {nearest.number}, "
      expect line.starts_with(start)
      expect_true_sum(line.trim_prefix(start), find.traits, nearest.center)
      distances.push(model.difference(nearest.center, find.traits))
      unshown.retain(room => room != nearest)
    }

    verdict = said[said.size - 1]
    expect verdict.ends_with(" so it belongs in Gallery {model.home(rooms, find.traits).number}.")
    expect verdict.starts_with(match distances {
      [best, next, ..] if best == next => "A tie goes"
      [_, _, ..] => "No other centerpiece"
      else => "I have nowhere else"
    })
  }
}

test "every label names the real gallery, and is doubtful just when it should be" (seed: u32) {
  museum = museum_of(each(clutter(seed, 30), lookalikes(seed, 30)))
  rooms = rooms_of(museum.plan)
  for find in museum.finds() {
    said = label(museum, find)
    home = model.home(rooms, find.traits)
    is_centerpiece = museum.finds().first_where(piece => piece.traits == home.center) == find
    role = if is_centerpiece { "Centerpiece of" } else { "On show in" }
    expect said[1].starts_with("  {role} Gallery {home.number}, ")
    expect said.filter_map(line => line.strip_prefix("  Attribution doubtful: it ")).join("")
      == (model.doubt(rooms, find.traits) else "")
  }
}

test "a label leaves out no word that its find has earned" (seed: u32) {
  museum = museum_of(each(clutter(seed, 15), lookalikes(seed, 15))[..each(1, 2, 6, 15)])
  rooms = rooms_of(museum.plan)
  for find in museum.finds() {
    home = model.home(rooms, find.traits)
    neighbors = museum.finds().filter(piece => model.home(rooms, piece.traits) == home)
    overall = model.honors(find, museum.finds())
    local = model.honors(find, neighbors).filter(phrase => not overall.has(phrase))
    earned = [(overall, "the museum"), (local, "its gallery")]
      .filter(((held, _)) => not held.is_empty())
      .map(((held, scope)) => "{model.recited(held, find)} in {scope}")
    said = label(museum, find).filter(line => line.starts_with("  It is "))
    expect said.join("").trim_prefix("  It is ").trim_suffix(".") == earned.join("; also ")
  }
}
