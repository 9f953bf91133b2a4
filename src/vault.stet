// The museums' files in the working folder. Each change replaces a whole file in one step, and a
// lock keeps other copies of the program away from a museum that's in use.
import io { Folder }
import system { FsError }
import ./snapshot { Snapshot }

pub const max_name_size = 40
const extension = ".museum"

pub type Name = Text
  where 1 <= it.size <= max_name_size and it.bytes.all(byte => byte is 'a'..='z' | '0'..='9' | '-')

pub type Refusal =
  | bad_name
  | unsaved_finds
  | taken
  | missing
  | damaged
  | in_use
  | changed
  | disk(FsError)

pub fn parse_name(typed: Str) -> Name { Name.of(typed.lower_ascii()) else fail Refusal.bad_name }

// A museum's file, which this copy of the program has to itself until the Vault is dropped.
pub type Vault {
  pub readonly name: Name,
  lock: io.File,
  // What the file held when it was last read or written.
  contents: List<u8>,
  // The latest write. If it failed, and so did taking it back, the file holds this instead.
  attempt: List<u8>? = none,
}

pub fn create(name: Name, first: Snapshot) -> Vault {
  in_folder(folder => {
    if folder.exists(file_of(name)) { fail Refusal.taken }

    lock = take_lock(folder, name)
    contents = first.encode()
    if read_file(folder, name) is not none { fail Refusal.taken }
    write_file(folder, name, contents, is_new: true)
    Vault { name, lock, contents }
  })
}

pub fn open(name: Name) -> (Vault, Snapshot) {
  in_folder(folder => {
    _ = load(folder, name)  // What can't be opened gets no lock file.

    lock = take_lock(folder, name)
    (contents, kept) = load(folder, name)
    (Vault { name, lock, contents }, kept)
  })
}

pub fn Vault.reopen(edit self) -> Snapshot {
  (contents, kept) = in_folder(folder => load(folder, @name))
  @contents = contents
  kept
}

pub fn Vault.keep(edit self, latest: Snapshot) {
  contents = latest.encode()
  in_folder(folder => {
    previous = read_file(folder, @name)
    if previous is some(found) {
      // The lock doesn't stop a player from copying another museum over this one.
      if found != @contents and found != @attempt { fail Refusal.changed }
      @contents = found

      // Nor would a swap respect a file that they've made read-only.
      folder.open_to_write(file_of(@name), create: false).close()
    }

    @attempt = contents
    write_file(folder, @name, contents, is_new: previous is none)
  })

  @contents = contents
}

// In alphabetical order.
pub fn names() -> List<Name> {
  in_folder(folder => folder.list())
    .filter(entry => entry.stat.kind is :file)
    .filter_map(entry => Name.of(try entry.name.strip_suffix(extension)))
    .sorted()
}

pub fn has_museum(typed: Str) -> Bool {
  names().has(parse_name(typed)) catch _ { false }
}

fn file_of(name: Name) -> Text { "{name}{extension}" }

// The folder is opened afresh each time, since a handle is no good once a sync through it has
// failed.
fn in_folder<T: Owned>(work: fn(Folder) -> T fails Refusal | io.Error) -> T fails Refusal {
  work(Folder.open_to_edit(".")) catch io.Error(e) { fail Refusal.disk(e.reason) }
}

// The museum's own file can't carry the lock, since each change replaces it. The lock file is never
// removed, or two copies could each lock a file of that name.
fn take_lock(folder: Folder, name: Name) -> io.File {
  path = ".{file_of(name)}.lock"
  lock = folder.open_to_write(path, durable: false) catch e {
    if not folder.exists(path) { fail e }
    folder.open(path)  // A museum can still be visited where nothing can be written.
  }

  lock.lock(wait: 0s) catch io.Error { reason: :busy, .. } { fail Refusal.in_use }
  lock
}

fn load(folder: Folder, name: Name) -> (List<u8>, Snapshot) {
  contents = read_file(folder, name) else fail Refusal.missing
  kept = snapshot.decode(contents) else fail Refusal.damaged
  (contents, kept)
}

fn read_file(folder: Folder, name: Name) -> List<u8>? {
  folder.read(file_of(name)) catch io.Error { reason: :missing, .. } { return none }
}

// Succeeds only once the contents would survive a power cut. The caller has to hold the lock.
fn write_file(folder: Folder, name: Name, contents: [u8], is_new: Bool) {
  file = file_of(name)
  draft = ".{file}.draft"
  discard(folder, draft)  // A kill may have left one.
  folder.stage(file, contents, at: draft)
  install(folder, draft, file, is_new) catch e {
    discard(folder, draft)
    fail e
  }

  discard(folder, draft)
}

// A draft that can't be removed does no harm until the next change, which tries again.
fn discard(folder: Folder, draft: Str) {
  folder.remove(draft, durable: false) catch _ {}
}

// `io.save` can fail with the new file in place, and the next visit would then find a change that
// the curator had refused. This keeps the old file until the last sync, so that it can go back.
fn install(folder: Folder, draft: Str, file: Str, is_new: Bool) {
  if is_new {
    folder.rename_new(draft, file, durable: false)
    folder.sync() catch e {
      folder.remove(file, durable: false)
      fail e
    }
  } else if folder.swap(draft, file, durable: false) {
    folder.sync() catch e {
      _ = folder.swap(draft, file, durable: false)
      fail e
    }
  } else {
    folder.rename(draft, file)  // This disk can't swap files.
  }
}
