// The museums' files in the working folder. Each change replaces a whole file in one step, and a
// lock keeps other copies of the program away from a museum that's in use.
import io { Folder }
import system { FsError }
import ./snapshot { Snapshot }

pub const max_name_size = 40
const extension = ".museum"

pub type Name = Text
  where 1 <= it.size <= max_name_size and it.bytes.all(byte => byte is 'a'..='z' | '0'..='9' | '-')

pub type Refusal =
  | bad_name
  | unsaved_finds
  | taken
  | missing
  | damaged
  | in_use
  | changed
  | disk(FsError)

pub fn parse_name(typed: Str) -> Name { Name.of(typed.lower_ascii()) else fail Refusal.bad_name }

// A museum's file, which this copy of the program has to itself until the Vault is dropped.
pub type Vault {
  pub readonly name: Name,
  folder: Folder,
  lock: io.File,
  // What the file held when it was last read or written.
  contents: List<u8>,
}

pub fn create(name: Name, first: Snapshot) -> Vault {
  with_refusals(() => {
    folder = Folder.open_to_edit(".")
    if folder.exists(file_of(name)) { fail Refusal.taken }

    lock = take_lock(folder, name)
    contents = first.encode()
    if read_file(folder, name) is not none { fail Refusal.taken }
    write_file(folder, name, contents, previous: none)
    Vault { name, folder, lock, contents }
  })
}

pub fn open(name: Name) -> (Vault, Snapshot) {
  with_refusals(() => {
    folder = Folder.open_to_edit(".")
    _ = load(folder, name)  // What can't be opened gets no lock file.

    lock = take_lock(folder, name)
    (contents, kept) = load(folder, name)
    (Vault { name, folder, lock, contents }, kept)
  })
}

pub fn Vault.reopen(edit self) -> Snapshot {
  (contents, kept) = with_refusals(() => load(@folder, @name))
  @contents = contents
  kept
}

pub fn Vault.keep(edit self, latest: Snapshot) {
  contents = latest.encode()
  with_refusals(() => {
    // The lock doesn't stop a player from copying another museum over this one.
    previous = read_file(@folder, @name)
    if previous is some(found) and found != @contents { fail Refusal.changed }
    write_file(@folder, @name, contents, previous)
  })

  @contents = contents
}

// In alphabetical order.
pub fn names() -> List<Name> {
  with_refusals(() => io.list("."))
    .filter(entry => entry.stat.kind is :file)
    .filter_map(entry => Name.of(try entry.name.strip_suffix(extension)))
    .sorted()
}

pub fn has_museum(typed: Str) -> Bool {
  names().has(parse_name(typed)) catch _ { false }
}

fn file_of(name: Name) -> Text { "{name}{extension}" }

fn with_refusals<T: Owned>(work: fn() -> T fails Refusal | io.Error) -> T fails Refusal {
  work() catch io.Error(e) { fail Refusal.disk(e.reason) }
}

// The museum's own file can't carry the lock, since each change replaces it. The lock file is never
// removed, or two copies could each lock a file of that name.
fn take_lock(folder: Folder, name: Name) -> io.File {
  path = ".{file_of(name)}.lock"
  lock = folder.open_to_write(path, durable: false) catch e {
    if not folder.exists(path) { fail e }
    folder.open(path)  // A museum can still be visited where nothing can be written.
  }

  lock.lock(wait: 0s) catch io.Error { reason: :busy, .. } { fail Refusal.in_use }
  lock
}

fn load(folder: Folder, name: Name) -> (List<u8>, Snapshot) {
  contents = read_file(folder, name) else fail Refusal.missing
  kept = snapshot.decode(contents) else fail Refusal.damaged
  (contents, kept)
}

fn read_file(folder: Folder, name: Name) -> List<u8>? {
  folder.read(file_of(name)) catch io.Error { reason: :missing, .. } { return none }
}

// Fails only if the next visit won't find these contents. `previous` is what the file holds now.
fn write_file(folder: Folder, name: Name, contents: [u8], previous: [u8]?) {
  file = file_of(name)
  {
    if previous is none { folder.save_new(file, contents) } else { folder.save(file, contents) }
  } catch e {
    if e.reason is :exists or read_file(folder, name) != contents { fail e }

    // Only the last sync failed, so the new file is in place. If the disk won't let it be taken
    // back either, the change stands, and the player has to hear of it.
    {
      if previous is some(was) { folder.save(file, was) } else { folder.remove(file) }
    } catch _ {}

    if read_file(folder, name) != contents { fail e }
  }
}
