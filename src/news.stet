// What the curator says when something has just been dropped.
import ./catalog { Find }
import ./distinctions { Distinction }
import ./floor_plan { Gallery, Plan }
import ./labels
import ./lore
import ./museum { Arrival, Move, Museum, Step }
import ./prose { listed, points }
import ./senses { Texture }

// In a smaller collection nearly everything sets a record, so records aren't news.
const finds_before_records_matter = 6

table noise(texture: Texture) -> Str {
  :smooth => "Clink."
  :ridged => "Rrrattle."
  :rough  => "Crunch."
  :spiky  => "Ow."
  :soft   => "Fwump."
  :fuzzy  => "Pfff."
  :sticky => "Schlup."
}

pub fn bulletin(museum: Museum, arrival: Arrival) -> List<Text> {
  find = arrival.find
  var items = arrival.steps.flat_map(step => announcement(step))
  items.push(placement(museum.plan, find))
  if museum.finds().size >= finds_before_records_matter { items.append(records(museum.finds())) }

  var lines: List<Text> = ["{noise(find.traits.texture)} {find.tag()}: {find.traits.describe()}."]
  lines + items.map(item => "  {item}")
}

fn placement(plan: Plan, find: Find) -> Text {
  gallery = plan.gallery_of(find)
  if gallery.centerpiece == find {
    return "It is the centerpiece of {lore.heading(gallery)}. "
      + "Such things must be {lore.nature(gallery)}."
  }

  distance = points(gallery.distance(find.traits))
  pencil = if labels.doubt(plan, find) is none { "" } else { " I write that in pencil." }
  "It joins {lore.heading(gallery)}, {distance} from {gallery.centerpiece.tag()}.{pencil}"
}

fn announcement(step: Step) -> List<Text> {
  before = step.before.galleries
  headline = match step.proposal.revision {
    :open(_) => opening(step)
    :recenter(at, _) => recentering(before[at], step.after.galleries[at])
    :close(at) => closing(before[at])
    :merge(kept, closed, _) => {
      merged = step.after.galleries[if closed < kept { kept - 1 } else { kept }]
      merger(before[kept], before[closed], merged, step.moves)
    }
  }

  var lines: List<Text> = [headline]
  for _, moves in step.moves.group_by(move => (move.from.number, move.to.number)) {
    lines.push(retraction(moves))
  }

  lines
}

fn opening(step: Step) -> Text {
  if step.is_new_gallery() {
    return "Nothing in my theories accounts for this. A NEW GALLERY!"
  }

  gallery = step.moves[0].to
  "SPLIT! I have circled the room three times, and the exceptions are now a pattern. "
    + "I open {lore.heading(gallery)}, around {gallery.centerpiece.tag()}."
}

fn recentering(was: Gallery, now: Gallery) -> Text {
  "On reflection, {now.centerpiece.tag()} makes a better centerpiece than {was.centerpiece.tag()}. "
    + "Gallery {now.number} becomes {lore.title(now)}."
}

fn closing(gallery: Gallery) -> Text {
  "MERGER! {lore.heading(gallery)}, no longer earns its upkeep. I close it."
}

// The closed gallery's pieces each go to their nearest centerpiece, which needn't be the new one.
fn merger(kept: Gallery, closed: Gallery, merged: Gallery, moves: [Move]) -> Text {
  if not moves.any(move => move.from == closed and move.to == merged) {
    return "{closing(closed)} {recentering(kept, merged)}"
  }

  "MERGER! {merged.centerpiece.tag()} is the missing link. It replaces both "
    + "{kept.centerpiece.tag()} and {closed.centerpiece.tag()} as a centerpiece. "
    + "Gallery {closed.number} closes, and Gallery {merged.number} becomes {lore.title(merged)}."
}

// These finds all go from one gallery to one other.
fn retraction(moves: [Move]) -> Text {
  Move { from, to, find } = moves[0]
  tags = listed(moves.map(move => move.find.tag()))
  moved = "I move {tags} from Gallery {from.number} to Gallery {to.number}."
  if lore.nature(from) == lore.nature(to) { return moved }

  excuse = excuses[(find.number + to.number) % excuses.size]
  "{moved} I once took such things for {lore.nature(from)}. {excuse} They are {lore.nature(to)}."
}

const excuses: List<Text> = [
  "My battery was low.",
  "I was young, and under warranty.",
  "The light is poor down here.",
  "There was a hair on my sensor.",
  "I blame the firmware.",
]

// The museum-wide records that the last of these finds has set or spoiled.
fn records(finds: [Find]) -> List<Text> {
  latest = finds.size - 1
  var gained = List<Distinction>(), lost = Map<Size, List<Distinction>>()
  for distinction in distinctions.all.filter(distinction => distinction != :most(:newest)) {
    holder = distinction.holder(finds)
    if holder == latest { gained.push(distinction) }
    if distinction.holder(finds[..latest]) is some(former) and holder != former {
      lost.get_or_insert(former, []).push(distinction)
    }
  }

  var lines = List<Text>()
  if not gained.is_empty() { lines.push("It is {labels.phrases(gained)} in the museum.") }
  corrections = lost.map(
    (at, titles) => "{finds[at].tag()} is no longer {labels.phrases(titles, "or")} in the museum"
  )
  if not lost.is_empty() { lines.push("Correction: {corrections.join("; ")}.") }
  lines
}
