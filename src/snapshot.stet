// All that decides the curator's later replies, and how it's written in a museum's file: a
// signature, the contents, and a checksum of the contents.
import bytes { Bytes }
import crc
import unicode
import ./bets { Book }
import ./catalog { Catalog }
import ./floor_plan { Plan }
import ./museum { Museum }
import ./senses { max_difference }
import ./undo { Chance }

pub data Snapshot { museum: Museum, book: Book, chance: Chance = :nothing_fell }

// The galleries are stored and not worked out again, since replaying every drop would be slow.
// Reading a Catalog or a Plan tests its claims, and `Museum.restore` tests how they fit together.
data Contents { catalog: Catalog, plan: Plan, book: Book, chance: Chance = :nothing_fell }

Contents is Bytes { is_saved = true }

const signature = "Museum Under the Sofa\n"
const checksum_size = 4

pub fn Snapshot.encode(self) -> List<u8> {
  contents = Contents { catalog: @museum.catalog, plan: @museum.plan, book: @book, chance: @chance }
  seal(bytes.encode(contents))
}

// Returns none if the file is cut short or damaged, or holds what no game could have led to.
pub fn decode(file: [u8]) -> Snapshot? {
  Contents { catalog, plan, book, chance } = try bytes.try_decode<Contents>(try unseal(file))
  snapshot = Snapshot { museum: try Museum.restore(catalog, plan), book, chance }
  if snapshot.is_plausible() { snapshot } else { none }
}

pub proof fn reads_back(snapshot: Snapshot) {
  claim decode(snapshot.encode()) == if snapshot.is_plausible() { some(snapshot) } else { none }
}

fn seal(contents: [u8]) -> List<u8> {
  concat([signature, contents, crc.crc32(0, contents).be_bytes()])
}

fn unseal(file: [u8]) -> [u8]? {
  rest = try file.strip_prefix(signature)
  contents = try rest.slice(0, rest.size - checksum_size)
  if rest[contents.size..] == crc.crc32(0, contents).be_bytes() { contents } else { none }
}

// What's true of every game, beyond the claims of its types.
fn Snapshot.is_plausible(self) -> Bool {
  has_real_bet = @book.open is not some(:gallery(_))
    or @museum.plan.galleries.any(gallery => @book.open == :gallery(gallery.number))

  has_real_counts(@museum, @book)
    and has_real_bet
    and @museum.finds().all(find => is_typable(find.name))
    and @has_real_past()
}

// What `undo` would lead to has to be a museum that can be reopened too.
fn Snapshot.has_real_past(self) -> Bool {
  :back_to(mark) = @chance else return true
  @museum.rewound(mark) is some(earlier) and has_real_counts(earlier, @book)
}

fn has_real_counts(collection: Museum, book: Book) -> Bool {
  drops = Size.of(collection.catalog.last_number()) else return false
  plan = collection.plan

  // A drop adds at most `max_difference` points of mess, and each opening removes at least one.
  has_real_numbers = 0 <= plan.opened <= max_difference * drops
    and plan.galleries.all(gallery => gallery.number >= 1)

  // It takes a find to settle a bet, and that find is never taken back.
  has_real_score = 0 <= book.won and 0 <= book.lost <= collection.finds().size - book.won

  has_real_numbers and has_real_score
}

// Any other name couldn't be looked up, or could pass for the curator's own words.
fn is_typable(name: Str) -> Bool {
  not name.is_empty()
    and name == unicode.words(name).join(" ")
    and not name.char_list().any(c => c == '"' or c.is_unsafe_to_print())
}
