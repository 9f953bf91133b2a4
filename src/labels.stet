// What the curator says about one find. Labels are written afresh each time that they're read.
import ./catalog { Find }
import ./distinctions { Distinction }
import ./floor_plan { Gallery, Plan }
import ./lore
import ./museum { Museum }
import ./prose { listed, points }
import ./senses { Sense, Traits }

// A find that's at least this far from its centerpiece is a doubtful attribution.
const doubtful_distance = 3

pub fn label(museum: Museum, find: Find) -> List<Text> {
  at = museum.plan.home(find.traits)
  gallery = museum.plan.galleries[at]
  role = if gallery.centerpiece == find { "Centerpiece of" } else { "On show in" }
  var lines: List<Text> = [
    "{find.tag()}: {find.traits.describe()}.",
    "  {role} {lore.heading(gallery)}.",
    "  Such things are thought to be {lore.nature(gallery)}.",
  ]
  if boast(find, museum.exhibits(at), museum.finds()) is some(words) {
    lines.push("  It is {words}.")
  }

  if doubt(museum.plan, find) is some(reason) { lines.push("  Attribution doubtful: it {reason}.") }
  lines
}

// Completes "It is ...", with what sets a find apart in the museum and in its gallery.
pub fn boast(find: Find, neighbors: [Find], collection: [Find]) -> Text? {
  overall = distinctions.held_by(find, collection)
  local = distinctions.held_by(find, neighbors).filter(distinction => not overall.has(distinction))
  var parts = List<Text>()
  if not overall.is_empty() { parts.push("{phrases(overall)} in the museum") }
  if not local.is_empty() { parts.push("{phrases(local)} in its gallery") }
  if parts.is_empty() { none } else { parts.join("; also ") }
}

// "The largest" needs no "and the only huge one".
pub fn phrases(held: [Distinction], conjunction: Str = "and") -> Text {
  worth_saying = held.filter(distinction => match distinction {
    :only(:size(_)) => not held.has(:most(:largest)) and not held.has(:most(:smallest))
    :only(:shine(_)) => not held.has(:most(:shiniest)) and not held.has(:most(:dullest))
    else => true
  })

  listed(worth_saying.map(distinction => distinction.phrase()), conjunction)
}

// Completes "It ...", if there's a reason to question where the find is shown.
pub fn doubt(plan: Plan, find: Find) -> Text? {
  home = plan.gallery_of(find)
  distance = home.distance(find.traits)
  for rival in plan.galleries {
    if rival.number != home.number and rival.distance(find.traits) == distance {
      return "would fit Gallery {rival.number} just as well"
    }
  }

  if distance < doubtful_distance { return none }
  "is a full {points(distance)} from its centerpiece"
}

// The gallery where such a thing belongs, and then the two runners-up.
fn contenders(plan: Plan, traits: Traits) -> List<Gallery> {
  require not plan.galleries.is_empty()
  claim result.size == min(plan.galleries.size, 3)
  claim result[0] == plan.galleries[plan.home(traits)]
  claim every shown in result { plan.galleries.has(shown) }

  // Each comes once, nearest first. The verdict relies on that to tell whether there's a tie.
  claim every j in 0..result.size {
    every i in 0..j {
      result[i] != result[j] and result[i].distance(traits) <= result[j].distance(traits)
    }
  }

  // No gallery is passed over for one that's further away.
  claim every gallery in plan.galleries {
    result.has(gallery)
      or every shown in result { shown.distance(traits) <= gallery.distance(traits) }
  }

  copy plan.galleries.sorted_by(gallery => gallery.distance(traits)).first_items(3)
}

// Shows the sums behind a placement.
pub fn explanation(plan: Plan, find: Find) -> List<Text> {
  home = plan.gallery_of(find)
  ranked = contenders(plan, find.traits)
  var lines: List<Text> = ["{find.tag()} is {find.traits.describe()}. I measure the differences:"]
  for gallery in ranked {
    sums = comparison(find.traits, gallery.centerpiece.traits)
    lines.push("  From {gallery.centerpiece.tag()} of Gallery {gallery.number}, {sums}.")
  }

  verdict = if ranked.size == 1 {
    "I have nowhere else to put it"
  } else if ranked[1].distance(find.traits) == home.distance(find.traits) {
    "A tie goes to the gallery that opened first"
  } else {
    "No other centerpiece comes as close"
  }

  lines + ["{verdict}, so it belongs in Gallery {home.number}."]
}

fn comparison(thing: Traits, centerpiece: Traits) -> Text {
  gaps = Sense.all.filter(sense => sense.gap(thing, centerpiece) > 0).map(sense => {
    mine = thing.feature(sense).word()
    theirs = centerpiece.feature(sense).word()
    "{mine} against {theirs} ({sense.gap(thing, centerpiece)})"
  })

  details = if gaps.is_empty() { "alike to every sensor" } else { gaps.join(", ") }
  "{points(senses.difference(thing, centerpiece))}: {details}"
}
