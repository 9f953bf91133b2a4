// For tests that look at the files on a fake disk, or make it fail.
import system { FakeDisk }
import ./snapshot { Snapshot }

// This says which fake `Fs` is below. Each test still looks at the disk that its own file provides.
with Fs, Disk, FileInfo, FileControl = FakeDisk.new()

// How many changes to the disk succeed before one fails.
pub type Delay = Int where 0 <= it <= 7
pub type Faults = List<Delay> where it.size <= 2

// None if the file is missing or damaged.
pub fn museum_in(file: Str) -> Snapshot? { snapshot.decode(try Fs.files.get(file)) }
