// Taking back the latest drop or spill.
import ./bets { Book }
import ./museum { Mark, Museum, has_grown, keeps_numbers_used, shows_the_same }
import ./prose { listed }
import ./tour

// How things stand with the latest drop or spill. The mark is from just before it.
pub type Chance = nothing_fell | back_to(Mark) | settled_bet | used

// The chance that there will be once something has fallen into this museum.
pub fn Chance.of_next_fall(collection: Museum, book: Book) -> Chance {
  if book.open is none { :back_to(collection.mark()) } else { :settled_bet }
}

pub fn Chance.take_back(edit self, edit collection: Museum, book: Book) -> List<Text> {
  claim keeps_numbers_used(old collection, collection)

  // It goes back one step, or else changes nothing.
  claim if old self is :back_to(_) and book.open is none {
    self is :used and collection.catalog.finds.size < (old collection.catalog.finds).size
  } else {
    collection == old collection and self == old self
  }

  // What was on show when the mark was made is on show again.
  claim every earlier: Museum {
    if old self == :back_to(earlier.mark())
        and has_grown(earlier, old collection)
        and book.open is none {
      shows_the_same(earlier, collection)
    }
  }

  mark = match self {
    :nothing_fell => return ["I cannot undo. There is nothing to take back."]
    :used => return ["I cannot undo. The latest drop or spill has been taken back already."]
    :settled_bet => return ["I cannot undo. The latest drop or spill settled a bet."]
    :back_to(_) if book.open is not none => return ["I cannot undo while a bet is open."]
    :back_to(before) => before
  }

  tags = collection.finds()[mark.pieces..].map(find => find.tag())
  collection = collection.rewound(mark) else panic("the museum grew from its mark")
  self = :used
  ["Beep, beep. Reversing. I take back {listed(tags)}.", tour.extent(collection)]
}
