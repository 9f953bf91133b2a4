// What the curator says about the galleries.
import ./catalog { Find }
import ./distinctions { Distinction }
import ./floor_plan { Gallery }
import ./labels
import ./lore
import ./museum { Museum }
import ./prose { listed }
import ./senses { Sense }

// The curator stops at this many rarities in each gallery. Every find's own label has the rest.
const rarities_shown = 2

const approaches: List<Text> = [
  "Follow me, please, to",
  "I bump the wall, turn at random, and here is",
  "Stay low. We now enter",
  "Past this cable, which I will eat later, lies",
  "After a short spiral we come to",
]

pub fn extent(museum: Museum) -> Text {
  galleries = museum.plan.galleries.size.with_noun("gallery", "galleries")
  "The collection stands at {count(museum.finds())} in {galleries}."
}

pub fn of_museum(museum: Museum) -> List<Text> {
  var lines: List<Text> = [extent(museum)]
  for at in 0..museum.plan.galleries.size {
    lines.push("")
    lines.append(of_gallery(museum, at))
  }

  lines + ["", "That concludes the tour. Please exit through the dustbin."]
}

pub fn of_gallery(museum: Museum, at: Size) -> List<Text> {
  gallery = museum.plan.galleries[at]
  pieces = museum.exhibits(at)
  var lines: List<Text> = [
    "{approaches[at % approaches.size]} {lore.heading(gallery)}.",
    "  I hold {listed(lore.tenets(gallery).map(tenet => "that {tenet}"))}.",
    "  On show: {listed(pieces.map(piece => piece.tag()))}.",
    "  {typical_piece(gallery, pieces)}",
  ]
  for rank, piece in rarest_first(pieces, museum.finds()).first_items(rarities_shown) {
    words = labels.boast(piece, pieces, museum.finds()) else panic("a rarity has a distinction")
    lines.push(
      "  {if rank == 0 { "A rarity:" } else { "Do not miss this:" }} {piece.tag()} is {words}."
    )
  }

  for piece in pieces {
    if labels.doubt(museum.plan, piece) is some(reason) {
      lines.push("  A doubtful attribution: {piece.tag()} {reason}.")
    }
  }

  lines
}

fn typical_piece(gallery: Gallery, pieces: [Find]) -> Text {
  traits = gallery.centerpiece.traits
  common = Sense.all
    .filter(sense => pieces.all(piece => piece.traits.feature(sense) == traits.feature(sense)))
    .map(sense => match traits.feature(sense) {
      :location(place) => "found {place.phrase}"
      feature => feature.word()
    })

  aside = if pieces.size == 1 {
    "Great theories have rested on less."
  } else if common.is_empty() {
    "No one feature unites this gallery. Call it a family resemblance."
  } else {
    "Every piece here is {listed(common)}."
  }

  "The typical piece is {gallery.centerpiece.tag()}: {traits.describe()}. {aside}"
}

// Being first or last to arrive doesn't make a piece rare.
fn is_rarity(distinction: Distinction) -> Bool { distinction is not :most(:oldest | :newest) }

// The pieces that stand out, starting with those that do so in the whole museum.
fn rarest_first(pieces: [Find], collection: [Find]) -> List<Find> {
  overall = rarity_holders(collection)
  local = rarity_holders(pieces)
  pieces
    .filter(piece => overall.has(piece) or local.has(piece))
    .sorted_by(
      piece => (-overall.count(held => held == piece), -local.count(held => held == piece))
    )
}

// Has a find once for each way in which it's rare.
fn rarity_holders(finds: [Find]) -> List<Find> {
  distinctions.all.filter(is_rarity).filter_map(rarity => rarity.holder(finds)).map(at => finds[at])
}

pub fn directory(museum: Museum) -> List<Text> {
  var lines = List<Text>()
  for at, gallery in museum.plan.galleries {
    lines.push("{lore.heading(gallery)} ({count(museum.exhibits(at))})")
    lines.push("  around {gallery.centerpiece.tag()}: {gallery.centerpiece.traits.describe()}")
  }

  lines
}

pub fn inventory(museum: Museum) -> List<Text> {
  museum.finds().map(find => {
    "  {find.tag()}, Gallery {museum.plan.gallery_of(find).number}: {find.traits.describe()}"
  })
}

fn count(finds: [Find]) -> Text { finds.size.with_noun("piece", "pieces") }
