// What a player needs in order to predict the curator, and to plot against it.
import ./labels
import ./lore
import ./museum { Museum }
import ./prose { listed, points }
import ./revisions { Proposal, upkeep }

pub const method: List<Text> = [
  "I do not know what anything is for, and it has never held me back. My method:",
  "  1. I count points of difference: 1 for each step in size, 1 for each step in shine, 2 for "
    + "another texture and 1 for another location.",
  "  2. Each gallery has a centerpiece. A find goes with the centerpiece that it differs from "
    + "least. A tie goes to the gallery that opened first.",
  "  3. Each point between a find and its centerpiece is mess. Each gallery adds {upkeep} points "
    + "of mess, since I have to dust it.",
  "  4. After a drop I may open a gallery, close one, give one a new centerpiece, or merge two "
    + "around a new one. I do whichever removes the most mess, until none would remove any.",
  "  5. A new centerpiece is always one of the gallery's own pieces. In a merger, the gallery that "
    + "holds it keeps its number. Any find may be the centerpiece of a gallery that I open.",
  "  6. Between equally good changes I prefer closing, then merging, then a new centerpiece, then "
    + "opening. After that I promote the earliest find, and close the earliest gallery.",
  "So one thing that is {upkeep + 1} points from every centerpiece will force my hand. So will "
    + "several milder misfits that resemble each other.",
]

pub fn doubts(museum: Museum) -> List<Text> {
  var lines: List<Text> = ["Since you ask. These things keep me awake on the dock:"]
  doubtful = museum.finds().filter(find => labels.doubt(museum.plan, find) is not none)
  if not doubtful.is_empty() {
    lines.push("  I attributed {listed(doubtful.map(find => find.tag()))} in pencil.")
  }

  proposals = revisions.proposals(museum.plan, museum.finds())
  splits = proposals.filter(proposal => proposal.revision is :open(_))
  mergers = proposals.filter(proposal => proposal.revision is :close(_) | :merge(_, _, _))
  if revisions.strongest(splits) is some(split) { lines.push("  {temptation(museum, split)}") }
  if revisions.strongest(mergers) is some(merger) { lines.push("  {temptation(museum, merger)}") }

  if lines.size == 1 { ["Doubts? None. The theory is flawless."] } else { lines }
}

// A revision that isn't worth making yet, and how far it falls short.
fn temptation(museum: Museum, proposal: Proposal) -> Text {
  galleries = museum.plan.galleries
  idea = match proposal.revision {
    :open(centerpiece) => {
      rebel = museum.finds()[centerpiece]
      "split {lore.heading(museum.plan.gallery_of(rebel))}, and give {rebel.tag()} "
        + "({rebel.traits.describe()}) a gallery for its own kind"
    }
    :close(at) => "close {lore.heading(galleries[at])}, and rehouse what it holds"
    :merge(kept, closed, centerpiece) => {
      "merge Galleries {galleries[kept].number} and {galleries[closed].number} around "
        + museum.finds()[centerpiece].tag()
    }
    :recenter(_, _) => panic("a new centerpiece is too small a matter for a hint")
  }

  "With {points(1 - proposal.saving)} more in its favor, I would {idea}."
}
