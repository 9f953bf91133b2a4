import ./bets { Bet }
import ./catalog { Find }
import ./floor_plan { Gallery }
import ./samples { clutter, first_format_file, museum_of, smooth }

test "a museum reads back as it was, after every drop and bet" (seed: u32, bet: Bet) {
  var collection = Museum.new(), book = Book.new()
  for traits in clutter(seed, 25) {
    if bet is not :gallery(_) {
      _ = book.place(bet)
    } else if collection.plan.galleries.last() is some(gallery) {
      _ = book.place(:gallery(gallery.number))
    }

    snapshot = Snapshot { museum: collection, book }
    expect decode(snapshot.encode()) == snapshot
    arrival = collection.acquire("Boo! Café", traits)
    _ = book.settle(arrival, collection)
  }
}

test "a file that's cut short, added to or changed in any byte isn't read" {
  file = Snapshot { museum: museum_of(clutter(1, 5)), book: Book.new() }.encode()
  expect decode(file) is not none
  expect decode(concat([file, [0]])) is none and decode(concat([file, file])) is none
  for at in 0..file.size {
    expect decode(file[..at]) is none
    for bit in 0..8 {
      var damaged = copy file
      damaged[at] ^= u8(1 << bit)
      expect decode(damaged) is none
    }
  }
}

test "a file in the first format is read, and its numbers go on from where they were" {
  var saved = decode(first_format_file()) else panic("it's sound")
  expect saved.museum.finds().map(find => find.name) == ["pen", "screw", "paperclip"]
  expect saved.chance is :nothing_fell
  expect saved.museum.plan.opened == 2 and saved.book.score() == "You 1, curator 0."
  expect saved.museum.acquire("thing", smooth(:tiny, :dull)).find.number == 4
}

// These are written just as Contents are, but have no rules to keep.
data Forgery is Bytes {
  catalog: ForgedCatalog,
  plan: ForgedPlan,
  book: ForgedBook,
  chance: ForgedChance = :nothing_fell,
}

data ForgedCatalog { finds: List<Find>, withdrawn: Int = 0 }
data ForgedPlan { galleries: List<Gallery>, opened: Int }
data ForgedBook { open: Bet?, won: Int, lost: Int }
type ForgedChance = nothing_fell | back_to(ForgedMark)
data ForgedMark { pieces: Int, plan: ForgedPlan }

// Whether a sound museum of three finds in two galleries is still read after this change.
fn is_read_after(change: fn(edit Forgery)) -> Bool {
  sound = museum_of([smooth(:tiny, :dull), smooth(:huge, :sparkling), smooth(:tiny, :dull)])
  var forgery = Forgery {
    catalog: ForgedCatalog { finds: sound.catalog.finds },
    plan: ForgedPlan { galleries: sound.plan.galleries, opened: 2 },
    book: ForgedBook { open: :gallery(2), won: 1, lost: 2 },
  }

  change(edit forgery)
  decode(seal(bytes.encode(forgery))) is not none
}

expect is_read_after(_ => {})

test "a good checksum doesn't excuse a broken catalog" {
  expect not is_read_after(file => { file.catalog.finds[2].number = each(0, 2, 4) })
  expect not is_read_after(file => { file.catalog.finds.clear() })
  expect not is_read_after(file => { file.catalog.withdrawn = each(-1, 1 << 56, Int.max_value()) })
  name = each("", " a", "a  b", "a\nb", `a" is the only "b`, "a\u{1b}[2J")
  expect not is_read_after(file => { file.catalog.finds[2].name = name })
}

test "a good checksum doesn't excuse broken galleries" {
  expect not is_read_after(file => { file.plan.opened = each(1, Int.max_value()) })
  expect not is_read_after(file => { file.plan.galleries[0].number = each(0, 2) })
  expect not is_read_after(file => { file.plan.galleries[0].centerpiece.name = "stranger" })
  expect not is_read_after(file => { file.plan.galleries[1].centerpiece = file.catalog.finds[2] })
  expect not is_read_after(file => {
    file.plan.galleries.clear()
    file.book.open = none
  })
}

test "a good checksum doesn't excuse a reorganization that's overdue" {
  expect not is_read_after(file => { _ = file.plan.galleries.remove(0) })
}

test "a good checksum doesn't excuse a score or a bet that no game could have" {
  expect not is_read_after(file => { file.book.won = each(-1, 2, Int.max_value()) })
  expect not is_read_after(file => { file.book.lost = each(-1, 3, Int.max_value()) })
  expect not is_read_after(file => { file.book.open = :gallery(3) })
}

// The same, where the third find can be taken back.
fn is_read_with_mark(change: fn(edit ForgedMark), lost: Int = 1) -> Bool {
  is_read_after(file => {
    var mark = ForgedMark { pieces: 2, plan: file.plan }
    change(edit mark)
    file.chance = :back_to(mark)
    file.book.lost = lost
  })
}

expect is_read_with_mark(_ => {})

test "a good checksum doesn't excuse an undo that would lead to a broken museum" {
  expect not is_read_with_mark(mark => { mark.pieces = each(-1, 0, 1, 3, 4, Int.max_value()) })
  expect not is_read_with_mark(mark => { mark.plan.opened = 3 })
  expect not is_read_with_mark(mark => { mark.plan.galleries[0].number = 0 })
  expect not is_read_with_mark(mark => { mark.plan.galleries[0].centerpiece.name = "stranger" })
  expect not is_read_with_mark(mark => { mark.plan.galleries.truncate(each(0, 1)) })
  expect not is_read_with_mark(_ => {}, lost: 2)
}
