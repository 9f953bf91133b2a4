import file_details
import system { FakeDisk }
import ./bets { Book }
import ./disks { Delay, Faults, museum_in }
import ./samples { clutter, museum_of }

with Fs, Disk, FileInfo, FileControl = FakeDisk.new()

fn sample(pieces: Size) -> Snapshot {
  Snapshot { museum: museum_of(clutter(1, pieces)), book: Book.new() }
}

test "a name is 1 to 40 letters, digits and hyphens" {
  expect parse_name("Coins-09az") == "coins-09az" and parse_name("a".repeat(40)).size == 40
  expect parse_name(
    each("", "../socks", "my socks", "a.b", "a_b", "café", "\u{212a}")
  ) fails :bad_name
  expect parse_name("a".repeat(41)) fails :bad_name
}

test "a museum is in use until its vault is dropped, even across a change" {
  var coins = create("coins", sample(0))
  expect open("coins") fails :in_use
  coins.keep(sample(1))
  expect coins.reopen() == sample(1)
  expect open("coins") fails :in_use
  _ = create("socks", sample(2))

  _ = take coins
  expect open("coins").1 == sample(1) and open("socks").1 == sample(2)
}

test "a refusal leaves the folder as it was" {
  Fs.files["notes.museum"] = copy "my notes".bytes
  before = copy Fs.files
  expect create("notes", sample(1)) fails :taken
  expect open("notes") fails :damaged
  expect open("nowhere") fails :missing
  expect Fs.files == before
}

test "a link is never followed" {
  Fs.files["/tmp/coins.museum"] = sample(1).encode()
  file_details.make_symlink("/tmp/coins.museum", "coins.museum")
  file_details.make_symlink("/tmp/stray", each("socks.museum", ".socks.museum.lock"))
  before = copy Fs.files
  expect open("coins") fails :disk(:link)
  expect create("coins", sample(2)) fails :taken
  expect create("socks", sample(2)) fails _
  expect Fs.files == before and names().is_empty()
}

test "a museum that was put in this one's place isn't overwritten" {
  var coins = create("coins", sample(1))
  Fs.files["coins.museum"] = sample(5).encode()
  expect coins.keep(sample(2)) fails :changed
  expect coins.reopen() == sample(5)
  coins.keep(sample(6))
  expect museum_in("coins.museum") == sample(6)
}

test "a file that was removed is made again, and its name isn't free meanwhile" {
  var coins = create("coins", sample(1))
  io.remove("coins.museum")
  expect create("coins", sample(5)) fails :in_use
  coins.keep(sample(2))
  expect museum_in("coins.museum") == sample(2)
}

test "a museum can be opened in a folder that's read-only" {
  _ = create("coins", sample(1))
  file_details.chmod(".coins.museum.lock", 0o444)
  file_details.chmod(".", 0o555)
  var (coins, saved) = open("coins")
  expect saved == sample(1)
  expect open("coins") fails :in_use
  expect coins.keep(sample(2)) fails :disk(:denied)
}

test "a file that's read-only isn't replaced" {
  var coins = create("coins", sample(1))
  file_details.chmod("coins.museum", 0o444)
  expect coins.keep(sample(2)) fails :disk(:denied)
}

test "a disk that can't swap files or sync a folder still keeps a museum" {
  Fs.supports_swaps = each(true, false)
  Fs.can_sync_folders = each(true, false)
  var coins = create("coins", sample(1))
  coins.keep(sample(2))
  expect museum_in("coins.museum") == sample(2)
  expect io.list_names(".") == [".coins.museum.lock", "coins.museum"]
}

test "the list of names has just the museums, in order" {
  for file in ["b.museum", "a-b.museum", "a.museum", "A.museum", ".museum", "c", "d.museum/e"] {
    Fs.files[file] = []
  }

  expect names() == ["a", "a-b", "b"]
}

// Makes one of the next few changes fail, or else every sync from one of the next few on.
fn break_disk() {
  after = each(0..8)
  if each(true, false) { Fs.failing_changes = [after] } else { Fs.syncs_before_failure = after }
}

test "wherever the disk fails, the file has a change just when it was said to be kept" {
  var coins = create("coins", sample(1))
  break_disk()
  is_kept = {
    coins.keep(sample(2))
    true
  } catch _ {
    false
  }

  expect museum_in("coins.museum") == sample(if is_kept { 2 } else { 1 })

  (Fs.failing_changes, Fs.syncs_before_failure) = ([], none)
  coins.keep(sample(3))
  Disk.restart(0)
  expect museum_in("coins.museum") == sample(3)
}

test "a failed write that can't be undone doesn't stop the next change" {
  var coins = create("coins", sample(1))
  Fs.failing_changes = [each(0..8), each(0..3)]
  coins.keep(sample(2)) catch _ {}

  Fs.failing_changes = []
  coins.keep(sample(3))
  expect museum_in("coins.museum") == sample(3)
}

test "a save that fails doesn't use up its name" {
  break_disk()
  is_kept = {
    _ = create("coins", sample(1))
    true
  } catch _ {
    false
  }

  expect if is_kept { museum_in("coins.museum") == sample(1) } else { names().is_empty() }
}

// With so few museums, a file that's put in is often one that the vault has had before.
type Pieces = Int where 0 <= it <= 2
type Step = keep(Pieces, Faults) | reopen | put_in(Pieces) | remove

fn expect_no_overwriting(steps: [Step]) {
  Fs.supports_swaps = each(true, false)
  var coins = create("coins", sample(0)), last_seen = museum_in("coins.museum")
  for step in steps {
    before = museum_in("coins.museum")
    match step {
      :put_in(pieces) => Fs.files["coins.museum"] = sample(pieces).encode()
      :remove => io.remove("coins.museum")
      :reopen => if before is not none { last_seen = coins.reopen() }
      :keep(pieces, _) if before is not none and before != last_seen => {
        expect coins.keep(sample(pieces)) fails :changed
        expect museum_in("coins.museum") == before
      }
      :keep(pieces, faults) => {
        Fs.failing_changes = faults.map(delay => Int(delay))
        {
          coins.keep(sample(pieces))
          expect museum_in("coins.museum") == sample(pieces)
        } catch why {
          expect why is :disk(_) and not faults.is_empty()
        }

        Fs.failing_changes = []
        last_seen = museum_in("coins.museum") else last_seen
      }
    }
  }
}

test "only the museum that was last read or written is ever replaced" (steps: List<Step>) {
  expect_no_overwriting(steps)
}

test "a museum that's put back isn't replaced, even after a write of it failed" {
  faults = [each(0..8), each(0..3)][..each(0..=2)].map(delay => Delay(delay))
  look_back: List<Step> = [:put_in(0), :reopen]
  expect_no_overwriting(
    [Step.keep(1, faults)] + look_back[..each(0, 2)] + [Step.put_in(1), Step.keep(2, [])]
  )
}
