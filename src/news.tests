import ./model
import ./samples { clutter, familiar, lookalikes, museum_of, rooms_of, smooth }
import ./senses { Traits }

// What's said when the last of these things is dropped.
fn latest_news(things: [Traits]) -> Text {
  var museum = museum_of(things[..things.size - 1])
  arrival = museum.acquire("new", things[things.size - 1])
  bulletin(museum, arrival).join("\n")
}

const speck = smooth(:tiny, :dull)
const slab = smooth(:large, :dull)

test "a stranger gets a new gallery, and a relative joins one" {
  expect latest_news([speck, smooth(:huge, :shiny)]).contains("A NEW GALLERY!")
  expect latest_news([speck, slab]).ends_with(`3 points from #1 "thing". I write that in pencil.`)
}

test "a split names what moves, and retracts the old theory" {
  said = latest_news([speck, slab, speck, slab])
  expect said.contains("SPLIT!")
  expect said.contains(`I move #2 "thing" from Gallery 1 to Gallery 2.`)
  expect said.contains("I once took such things for the seeds of future floor tiles.")
}

test "a merger names the gallery that closes, whichever it is" {
  far = smooth(:huge, :glossy)
  link = smooth(:medium, :dull)
  expect latest_news([speck, far, link]).contains("2 closes, and Gallery 1 becomes Somber Eggs")
  expect latest_news([far, speck, link]).contains("1 closes, and Gallery 2 becomes Somber Eggs")
}

test "a piece that draws nothing from the closing gallery is no missing link" {
  said = latest_news(familiar("nickel, towel, pen, toothbrush, pine cone"))
  expect said.contains(`I move #2 "thing" from Gallery 2 to Gallery 3.`)
  expect not said.contains("missing link")
  expect said.contains(
    "MERGER! Gallery 2, Somber Swamps of the Bathroom Coast, no longer earns its upkeep. I close it. "
      + `On reflection, #1 "thing" makes a better centerpiece than #3 "thing". Gallery 1 becomes `
  )
}

test "a label is corrected when its record is beaten or tied" {
  correction = `Correction: #1 "thing" is no longer the largest piece in the museum.`
  beaten = latest_news([slab, speck, speck, speck, speck, smooth(:huge, :dull)])
  expect beaten.contains(correction) and beaten.contains("It is the largest piece in the museum.")

  tied = latest_news([slab, speck, speck, speck, speck, slab])
  expect tied.contains(correction) and not tied.contains("It is the largest")
}

// Someone who keeps a map of the museum from the announcements alone. Galleries and finds go by
// their numbers.
type Listener {
  opened: Int = 0,
  centerpieces: Map<Int, Int> = Map(),
  // The centerpieces as they were before the latest headline.
  earlier: Map<Int, Int> = Map(),
  placements: Map<Int, Int> = Map(),
}

fn numbers_after(mark: Str, line: Str) -> List<Int> {
  line.split_text(mark)
    .list()[1..]
    .filter_map(rest => rest.cut(' ').0.trim_chars(ascii_set(",.")).to_int())
}

fn gallery_in(centerpieces: Map<Int, Int>, number: Int, finds: [Find]) -> Gallery {
  centerpiece = centerpieces.get(number) else panic("Gallery {number} isn't open")
  Gallery { number, centerpiece: finds[centerpiece - 1] }
}

fn Listener.open(edit self, centerpiece: Int) {
  @opened += 1
  @centerpieces[@opened] = centerpiece
}

fn Listener.hear_headline(edit self, line: Str, finds: [Find]) {
  @earlier = @centerpieces
  match (numbers_after("#", line), numbers_after("Gallery ", line)) {
    ([], []) if line.ends_with("A NEW GALLERY!") => @open(finds.size)
    ([centerpiece], [opened]) if line.starts_with("SPLIT!") => {
      @open(centerpiece)
      expect opened == @opened
      expect line.contains(lore.heading(gallery_in(@centerpieces, opened, finds)))
    }
    ([now, was], [kept]) if line.starts_with("On reflection") => {
      expect @centerpieces.get(kept) == was
      @centerpieces[kept] = now
      expect line.ends_with(" becomes {lore.title(gallery_in(@centerpieces, kept, finds))}.")
    }
    ([], [closed]) if line.starts_with("MERGER!") => {
      expect line.contains(lore.heading(gallery_in(@centerpieces, closed, finds)))
      _ = @centerpieces.swap_remove(closed)
    }
    ([now, was], [closed, kept]) if line.starts_with("MERGER!") => {
      expect line.contains(lore.heading(gallery_in(@centerpieces, closed, finds)))
      _ = @centerpieces.swap_remove(closed)
      expect @centerpieces.get(kept) == was
      @centerpieces[kept] = now
      expect line.ends_with(" becomes {lore.title(gallery_in(@centerpieces, kept, finds))}.")
    }
    ([link, one, other], [closed, kept]) if line.starts_with("MERGER!") => {
      expect @centerpieces.get(kept) == one and @centerpieces.swap_remove(closed) == other
      @centerpieces[kept] = link
      expect line.ends_with(" becomes {lore.title(gallery_in(@centerpieces, kept, finds))}.")
    }
    else => panic("not a headline: {line}")
  }
}

fn Listener.hear_moves(edit self, line: Str, finds: [Find]) {
  [from, to] = numbers_after("Gallery ", line) else panic("not a move: {line}")
  expect from != to
  for find in numbers_after("#", line) {
    expect @placements.get(find) == from
    @placements[find] = to
  }

  was = lore.nature(gallery_in(@earlier, from, finds))
  now = lore.nature(gallery_in(@centerpieces, to, finds))
  expect line.contains("I once took such things for {was}. ") == (was != now)
  expect line.ends_with(" They are {now}.") == (was != now)
}

fn Listener.hear_placement(edit self, line: Str, museum: Museum) {
  find = museum.finds()[museum.finds().size - 1]
  [number] = numbers_after("Gallery ", line) else panic("not a placement: {line}")
  @placements[find.number] = number

  gallery = gallery_in(@centerpieces, number, museum.finds())
  expect line.contains(lore.heading(gallery))
  expect line.starts_with("It is the centerpiece") == (gallery.centerpiece == find)
  if gallery.centerpiece != find {
    distance = model.difference(gallery.centerpiece.traits, find.traits)
    expect line.contains(
      ", {distance.with_noun("point", "points")} from {gallery.centerpiece.tag()}."
    )
    expect line.ends_with("in pencil.")
      == (model.doubt(rooms_of(museum.plan), find.traits) is not none)
  }
}

fn expect_listener_keeps_up(things: [Traits]) {
  var museum = Museum.new(), listener = Listener {}
  listener.open(1)
  for traits in things {
    arrival = museum.acquire("thing", traits)
    said = bulletin(museum, arrival).map(line => "{line.trim()}")
    for line in said[1..] {
      if line.starts_with("It joins ") or line.starts_with("It is the centerpiece ") {
        listener.hear_placement(line, museum)
        break  // The rest is about records.
      } else if line.starts_with("I move ") {
        listener.hear_moves(line, museum.finds())
      } else {
        listener.hear_headline(line, museum.finds())
      }
    }

    expect listener.centerpieces
      == Map.of(museum.plan.galleries, gallery => (gallery.number, gallery.centerpiece.number))
    expect listener.placements
      == Map.of(museum.finds(), find => (find.number, museum.plan.gallery_of(find).number))
  }
}

test "the announcements alone give the true map of the museum" (seed: u32) {
  expect_listener_keeps_up(each(clutter(seed, 30), lookalikes(seed, 30)))
}

test "the announcements give the true map when a gallery closes, or draws from two others" {
  expect_listener_keeps_up(
    familiar(
      each(
        "cotton ball, pencil, dime, brooch, hairpin",
        "crumb, brooch, grape, balloon, nickel",
        "mitten, pen, paperclip, lollipop, paperclip",
        "nickel, towel, pen, toothbrush, pine cone",
      )
    )
  )
}

test "a missing link is announced just when a new centerpiece draws from the gallery that closes" (
  seed: u32,
) {
  var museum = Museum.new()
  for traits in each(clutter(seed, 60), lookalikes(seed, 30)) {
    for step in museum.acquire("thing", traits).steps {
      before = rooms_of(step.before)
      after = rooms_of(step.after)
      on_show = museum.finds()[..museum.finds().size - 1]
      is_linked = on_show.any(find => {
        from = model.home(before, find.traits)
        after.all(room => room.number != from.number)
          and not before.has(model.home(after, find.traits))
      })

      expect announcement(step)[0].contains("missing link") == is_linked
    }
  }
}

// What a visitor would see has changed, now that the last of these finds has come.
fn true_records(finds: [Find]) -> List<Text> {
  earlier = finds[..finds.size - 1]
  latest = finds[earlier.size]
  var said = List<Text>()
  gained = model.honors(latest, finds).filter(phrase => phrase != "the newest piece")
  if not gained.is_empty() {
    said.push("It is {model.recited(gained, latest)} in the museum")
  }

  for find in earlier {
    kept = model.honors(find, finds)
    lost = model.honors(find, earlier)
      .filter(phrase => phrase != "the newest piece" and not kept.has(phrase))
    if not lost.is_empty() {
      said.push("{find.tag()} is no longer {model.recited(lost, find, "or")} in the museum")
    }
  }

  said
}

test "from the sixth find on, just the true records and corrections are announced" (seed: u32) {
  var museum = Museum.new()
  for traits in each(clutter(seed, 20), lookalikes(seed, 20)) {
    arrival = museum.acquire("thing", traits)
    said = bulletin(museum, arrival)
      .filter(line => line.contains(" in the museum"))
      .flat_map(
        line => line.trim()
          .trim_prefix("Correction: ")
          .trim_suffix(".")
          .split_text("; ")
          .map(part => "{part}")
      )
    if museum.finds().size < 6 {
      expect said.is_empty()
    } else {
      expect said.sorted() == true_records(museum.finds()).sorted()
    }
  }
}
