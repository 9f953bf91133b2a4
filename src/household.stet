// Things that the player needn't describe. This is the house's knowledge and not the vacuum's,
// which is only ever given the traits.
import unicode
import ./senses { Bulk, Place, Shine, Texture, Traits }

pub type Container = purse | jewelry | laundry | snacks | toolbox | toys | stationery | toiletries

pub table Thing | container: Container | size: Bulk | shine: Shine | texture: Texture | at: Place {
  penny         | :purse               | :small     | :glossy      | :smooth          | :sofa
  nickel        | :purse               | :small     | :shiny       | :smooth          | :sofa
  dime          | :purse               | :tiny      | :shiny       | :ridged          | :sofa
  token         | :purse               | :small     | :shiny       | :smooth          | :hallway
  quarter       | :purse               | :small     | :shiny       | :ridged          | :sofa
  earring       | :jewelry             | :tiny      | :sparkling   | :spiky           | :sofa
  ring          | :jewelry             | :small     | :sparkling   | :smooth          | :bathroom
  pearl         | :jewelry             | :tiny      | :glossy      | :smooth          | :bedroom
  brooch        | :jewelry             | :small     | :sparkling   | :spiky           | :bedroom
  watch         | :jewelry             | :medium    | :shiny       | :ridged          | :bedroom
  necklace      | :jewelry             | :large     | :sparkling   | :ridged          | :bedroom
  tiara         | :jewelry             | :large     | :sparkling   | :spiky           | :hallway
  sock          | :laundry             | :large     | :dull        | :soft            | :bedroom
  lint          | :laundry             | :tiny      | :dull        | :fuzzy           | :bedroom
  mitten        | :laundry             | :large     | :dull        | :fuzzy           | :hallway
  button        | :laundry             | :small     | :glossy      | :smooth          | :bedroom
  scarf         | :laundry             | :huge      | :glossy      | :soft            | :hallway
  dust_bunny    | :laundry             | :medium    | :dull        | :fuzzy           | :sofa
  slipper       | :laundry             | :huge      | :dull        | :fuzzy           | :bedroom
  crumb         | :snacks              | :tiny      | :dull        | :rough           | :kitchen
  raisin        | :snacks              | :tiny      | :dull        | :sticky          | :kitchen
  popcorn       | :snacks              | :small     | :dull        | :rough           | :sofa
  grape         | :snacks              | :small     | :glossy      | :smooth          | :kitchen
  pretzel       | :snacks              | :medium    | :glossy      | :rough           | :sofa
  gummy_bear    | :snacks              | :small     | :glossy      | :sticky          | :sofa
  marshmallow   | :snacks              | :small     | :dull        | :soft            | :kitchen
  lollipop      | :snacks              | :medium    | :shiny       | :sticky          | :kitchen
  spoon         | :snacks              | :large     | :shiny       | :smooth          | :kitchen
  fork          | :snacks              | :large     | :shiny       | :spiky           | :kitchen
  screw         | :toolbox             | :small     | :shiny       | :ridged          | :hallway
  nail          | :toolbox             | :small     | :shiny       | :spiky           | :hallway
  washer        | :toolbox             | :tiny      | :shiny       | :smooth          | :bathroom
  key           | :toolbox             | :medium    | :shiny       | :ridged          | :hallway
  battery       | :toolbox             | :medium    | :glossy      | :smooth          | :sofa
  sandpaper     | :toolbox             | :huge      | :dull        | :rough           | :hallway
  tape          | :toolbox             | :medium    | :glossy      | :sticky          | :desk
  marble        | :toys                | :small     | :sparkling   | :smooth          | :hallway
  lego          | :toys                | :small     | :glossy      | :ridged          | :bedroom
  die           | :toys                | :small     | :glossy      | :smooth          | :sofa
  glitter       | :toys                | :tiny      | :sparkling   | :sticky          | :desk
  pine_cone     | :toys                | :large     | :dull        | :spiky           | :hallway
  tennis_ball   | :toys                | :large     | :dull        | :fuzzy           | :sofa
  balloon       | :toys                | :huge      | :shiny       | :smooth          | :hallway
  teddy_bear    | :toys                | :huge      | :dull        | :fuzzy           | :bedroom
  paperclip     | :stationery          | :small     | :shiny       | :smooth          | :desk
  thumbtack     | :stationery          | :tiny      | :shiny       | :spiky           | :desk
  eraser        | :stationery          | :medium    | :dull        | :soft            | :desk
  pen           | :stationery          | :large     | :glossy      | :smooth          | :desk
  pencil        | :stationery          | :large     | :glossy      | :ridged          | :desk
  stamp         | :stationery          | :small     | :dull        | :sticky          | :desk
  rubber_band   | :stationery          | :medium    | :dull        | :smooth          | :desk
  cotton_ball   | :toiletries          | :small     | :dull        | :fuzzy           | :bathroom
  hairpin       | :toiletries          | :small     | :glossy      | :ridged          | :bathroom
  comb          | :toiletries          | :large     | :glossy      | :spiky           | :bathroom
  soap          | :toiletries          | :medium    | :glossy      | :sticky          | :bathroom
  sponge        | :toiletries          | :large     | :dull        | :rough           | :bathroom
  toothbrush    | :toiletries          | :large     | :glossy      | :spiky           | :bathroom
  towel         | :toiletries          | :huge      | :dull        | :soft            | :bathroom
}

pub fn Thing.noun(self) -> Text { @name.replace("_", " ") }

pub fn Thing.traits(self) -> Traits {
  Traits { size: @size, shine: @shine, texture: @texture, location: @at }
}

pub fn Container.contents(self) -> List<Thing> {
  Thing.all.filter(thing => thing.container == self)
}

table irregular_plural(thing: Thing) -> Str? {
  :penny      => "pennies"
  :battery    => "batteries"
  :dust_bunny => "dust bunnies"
  :watch      => "watches"
  :brooch     => "brooches"
  :toothbrush => "toothbrushes"
  :scarf      => "scarves"
  :die        => "dice"
  else        => none
}

// Goes by how the name ends, so "Grandma's red socks" are a sock.
pub fn recognize(name: Str) -> Thing? {
  padded = " {unicode.lower(name)}"
  Thing.all.first_where(thing => {
    padded.ends_with(" {thing.noun()}")
      or padded.ends_with(" {thing.noun()}s")
      or (irregular_plural(thing) is some(plural) and padded.ends_with(" {plural}"))
  })
}

test recognize {
  "Grandma's red SOCKS" => Thing.sock
  "dust bunny"          => Thing.dust_bunny
  "string"              => none
  "penny whistle"       => none
}

test "each thing answers to its own name" (thing: Thing) { expect recognize(thing.noun()) == thing }

// This goes by the rules of spelling, so it also covers most things that are added later.
test "each thing answers to its plural, and to its name with an s" {
  thing = each(Thing.all)
  noun = thing.noun()
  endings = [
    ("ey", "eys"),
    ("y", "ies"),
    ("ch", "ches"),
    ("sh", "shes"),
    ("s", "ses"),
    ("x", "xes"),
    ("f", "ves"),
    ("fe", "ves"),
    ("die", "dice"),
  ]
  (one, many) = endings.first_where(((ending, _)) => noun.ends_with(ending)) else ("", "s")
  plural = noun.trim_suffix(one) + many
  expect recognize(each(plural, "old {plural.upper_ascii()}", "{noun}s")) == thing
  expect recognize("para{plural}") is none
}
