// The museums' files in the working folder. Each change replaces a whole file in one step, and a
// lock keeps other copies of the program away from a museum that's in use.
import io { Folder }
import system { FsError }
import ./snapshot { Snapshot }

pub const max_name_size = 40
const extension = ".museum"

pub type Name = Text
  where 1 <= it.size <= max_name_size and it.bytes.all(byte => byte is 'a'..='z' | '0'..='9' | '-')

pub type Refusal = bad_name | taken | missing | damaged | in_use | changed | disk(FsError)

pub fn parse_name(typed: Str) -> Name { Name.of(typed.lower_ascii()) else fail Refusal.bad_name }

// A museum's file, which this copy of the program has to itself until the Vault is dropped.
pub type Vault {
  pub readonly name: Name,
  lock: io.File,
  // What this copy last read from the file or left in it, which is all that it may write over.
  // After a write that failed and couldn't be taken back, that's a change that was refused.
  contents: List<u8>,
}

pub fn create(name: Name, first: Snapshot) -> Vault {
  in_folder(folder => {
    if folder.exists(file_of(name)) { fail Refusal.taken }

    var made = Vault { name, lock: take_lock(folder, name), contents: [] }
    if read_file(folder, name) is not none { fail Refusal.taken }
    made.write(folder, first.encode(), is_new: true)
    made
  })
}

pub fn open(name: Name) -> (Vault, Snapshot) {
  in_folder(folder => {
    _ = load(folder, name)  // What can't be opened gets no lock file.

    lock = take_lock(folder, name)
    (contents, saved) = load(folder, name)
    (Vault { name, lock, contents }, saved)
  })
}

pub fn Vault.reopen(edit self) -> Snapshot {
  (contents, saved) = in_folder(folder => load(folder, @name))
  @contents = contents
  saved
}

pub fn Vault.keep(edit self, latest: Snapshot) {
  in_folder(folder => {
    is_there = @check_file(folder)

    // A swap wouldn't respect a file that the player has made read-only.
    if is_there { folder.open_to_write(file_of(@name), create: false).close() }
    @write(folder, latest.encode(), is_new: not is_there)
  })
}

// Whether the file holds this museum right now. Fails if something else has changed it.
pub fn Vault.holds(self, shown: Snapshot) -> Bool {
  // Encoding is quicker, but a file in an older format has other bytes for the same museum.
  in_folder(folder => @check_file(folder))
    and (@contents == shown.encode() or snapshot.decode(@contents) == shown)
}

// Writes the file again if it's gone, or has kept a change that was refused.
pub fn Vault.ensure_holds(edit self, shown: Snapshot) {
  if not @holds(shown) { @keep(shown) }
}

// In alphabetical order.
pub fn names() -> List<Name> {
  in_folder(folder => folder.list())
    .filter(entry => entry.stat.kind is :file)
    .filter_map(entry => Name.of(try entry.name.strip_suffix(extension)))
    .sorted()
}

pub fn has_museum(typed: Str) -> Bool {
  names().has(parse_name(typed)) catch _ { false }
}

fn file_of(name: Name) -> Text { "{name}{extension}" }

fn draft_of(name: Name) -> Text { ".{file_of(name)}.draft" }

// The folder is opened afresh each time, since a handle is no good once a sync through it has
// failed.
fn in_folder<T: Owned>(work: fn(Folder) -> T fails Refusal | io.Error) -> T fails Refusal {
  work(Folder.open_to_edit(".")) catch io.Error(e) { fail Refusal.disk(e.reason) }
}

// The museum's own file can't carry the lock, since each change replaces it. The lock file is never
// removed, or two copies could each lock a file of that name.
fn take_lock(folder: Folder, name: Name) -> io.File {
  path = ".{file_of(name)}.lock"
  lock = folder.open_to_write(path, durable: false) catch e {
    if not folder.exists(path) { fail e }
    folder.open(path)  // A museum can still be visited where nothing can be written.
  }

  lock.lock(wait: 0s) catch io.Error { reason: :busy, .. } { fail Refusal.in_use }
  lock
}

fn load(folder: Folder, name: Name) -> (List<u8>, Snapshot) {
  contents = read_file(folder, name) else fail Refusal.missing
  saved = snapshot.decode(contents) else fail Refusal.damaged
  (contents, saved)
}

fn read_file(folder: Folder, name: Name) -> List<u8>? {
  folder.read(file_of(name)) catch io.Error { reason: :missing, .. } { return none }
}

// Returns whether the file is there, and fails if it holds anything but `contents`. The lock
// doesn't stop a player from copying another museum over this one.
fn Vault.check_file(self, folder: Folder) -> Bool {
  found = read_file(folder, @name) else return false
  if found != @contents { fail Refusal.changed }
  true
}

// Succeeds only once `latest` would survive a power cut. `io.save` won't do, since it can fail with
// the new file in place, and the next visit would then find a change that the curator had refused.
fn Vault.write(edit self, folder: Folder, latest: [u8], is_new: Bool) {
  draft = draft_of(@name)
  discard(folder, draft)  // A kill may have left one.
  folder.stage(file_of(@name), latest, at: draft)
  outcome = (if is_new { @add_file(folder) } else { @replace_file(folder) }) catch e {
    discard(folder, draft)
    fail e
  }

  discard(folder, draft)
  @contents = latest
  if outcome is :stuck(trouble) { fail trouble }
}

// A draft that can't be removed does no harm until the next change, which tries again.
fn discard(folder: Folder, draft: Str) {
  folder.remove(draft, durable: false) catch _ {}
}

// The functions below put the draft in the file's place. If one fails, the file is as it was. If it
// returns, the file holds the draft: either safely, or because a failed write couldn't be undone.
type Outcome = safe | stuck(io.Error)

fn Vault.add_file(self, folder: Folder) -> Outcome {
  (draft, file) = (draft_of(@name), file_of(@name))
  folder.rename_new(draft, file, durable: false) catch io.Error { reason: :exists, .. } {
    fail Refusal.changed
  }

  folder.sync() catch e {
    folder.remove(file, durable: false) catch trouble { return :stuck(trouble) }
    fail e
  }

  :safe
}

// A swap keeps the old file, under the draft's name, so that it can go back if the sync fails. It
// also goes back if something else put it there while the draft was being written.
fn Vault.replace_file(self, folder: Folder) -> Outcome {
  (draft, file) = (draft_of(@name), file_of(@name))
  if not folder.swap(draft, file, durable: false) { return @replace_file_without_swap(folder) }

  {
    if folder.read(draft) != @contents { fail Refusal.changed }
    folder.sync()
  } catch e {
    _ = folder.swap(draft, file, durable: false) catch trouble { return :stuck(trouble) }
    fail e
  }

  :safe
}

// On a disk that can't swap files there's no going back, so this takes a last look first.
fn Vault.replace_file_without_swap(self, folder: Folder) -> Outcome {
  _ = @check_file(folder)
  folder.rename(draft_of(@name), file_of(@name), durable: false)
  folder.sync() catch trouble { return :stuck(trouble) }
  :safe
}
