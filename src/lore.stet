// What the curator makes of a gallery. It all follows from the centerpiece's traits, so a new
// centerpiece brings a new title and a new theory.
import ./floor_plan { Gallery }
import ./senses { Bulk, Place, Shine, Texture }

// What such things are called, and what they must be.
table kind(texture: Texture, size: Bulk) -> (Str, Str) {
  :smooth | :tiny   => ("Seeds", "the seeds of future floor tiles")
  :smooth | :small  => ("Moons", "moons that have set")
  :smooth | :medium => ("Eggs", "the eggs of other vacuums")
  :smooth | :large  => ("Monoliths", "toppled monuments to the chair leg")
  :smooth | :huge   => ("Horizons", "spare lengths of horizon")
  :ridged | :tiny   => ("Cogs", "parts of the machine that turns the room")
  :ridged | :small  => ("Wheels", "the wheels of my ancestors")
  :ridged | :medium => ("Staircases", "staircases in their harmless larval stage")
  :ridged | :large  => ("Ladders", "failed attempts to reach the tabletop")
  :ridged | :huge   => ("Ranges", "mountain ranges on the move")
  :rough  | :tiny   => ("Meteors", "proof of a world above the table")
  :rough  | :small  => ("Boulders", "the ore from which dust is mined")
  :rough  | :medium => ("Ruins", "the ruins of an earlier floor")
  :rough  | :large  => ("Reefs", "reefs from the age of the Great Mopping")
  :rough  | :huge   => ("Deserts", "portable deserts")
  :spiky  | :tiny   => ("Stars", "stars that came loose from the ceiling")
  :spiky  | :small  => ("Fangs", "the floor's defenses against feet")
  :spiky  | :medium => ("Urchins", "side brushes that returned to the wild")
  :spiky  | :large  => ("Antlers", "antlers from the furniture's rutting season")
  :spiky  | :huge   => ("Thickets", "hedges that mark the edge of the map")
  :soft   | :tiny   => ("Whispers", "noises that have settled")
  :soft   | :small  => ("Cowards", "obstacles that lost their nerve")
  :soft   | :medium => ("Bumpers", "bumpers in search of a robot")
  :soft   | :large  => ("Stranglers", "ambush predators that feed on rollers")
  :soft   | :huge   => ("Swamps", "migratory swamps")
  :fuzzy  | :tiny   => ("Wisps", "the carpet's passing thoughts")
  :fuzzy  | :small  => ("Cubs", "carpets too young to lie flat")
  :fuzzy  | :medium => ("Beasts", "early drafts of the cat")
  :fuzzy  | :large  => ("Mammoths", "dust that has formed a government")
  :fuzzy  | :huge   => ("Titans", "the sleeping gods of dust")
  :sticky | :tiny   => ("Limpets", "pilgrims who travel by wheel")
  :sticky | :small  => ("Admirers", "admirers of mine who cannot let go")
  :sticky | :medium => ("Anchors", "the anchors that hold the floor down")
  :sticky | :large  => ("Snares", "snares meant for curators")
  :sticky | :huge   => ("Tar Pits", "rival museums")
}

table mood(shine: Shine) -> (Str, Str) {
  :dull      => ("Somber", "they keep their light on the inside")
  :glossy    => ("Glimmering", "they remember having been wet")
  :shiny     => ("Gleaming", "a very small vacuum looks out of each")
  :sparkling => ("Dazzling", "they flash to attract a charging dock")
}

table origin(place: Place) -> (Str, Str) {
  :sofa     => ("the Undersofa", "the sofa sheds them at night")
  :kitchen  => ("the Kitchen Flats", "the fridge hums them into being")
  :hallway  => ("the Long Hall", "they follow the shoes in from the Outside")
  :bedroom  => ("the Bedroom Deeps", "they ripen in the dark of the bed")
  :bathroom => ("the Bathroom Coast", "they wash ashore from the tub")
  :desk     => ("the Desk Jungle", "they grow on cables")
}

pub fn title(gallery: Gallery) -> Text {
  traits = gallery.centerpiece.traits
  "{mood(traits.shine).0} {kind(traits.texture, traits.size).0} of {origin(traits.location).0}"
}

pub fn heading(gallery: Gallery) -> Text { "Gallery {gallery.number}, {title(gallery)}" }

// Completes "These are ...".
pub fn nature(gallery: Gallery) -> Text {
  kind(gallery.centerpiece.traits.texture, gallery.centerpiece.traits.size).1
}

// Each completes "I hold that ...".
pub fn tenets(gallery: Gallery) -> List<Text> {
  traits = gallery.centerpiece.traits
  ["such things are {nature(gallery)}", origin(traits.location).1, mood(traits.shine).1]
}
