// Notices when another program saves a file while it's being read. README.md lists the saves that
// can't be noticed.

import file_details
import io
import system { FileTime }

// Returns what `read` gave, or none if the file changed meanwhile, since that could be part of one
// save and part of another. `read` is given the file's size.
pub inline fn unless_changed<T>(file: io.File, read: fn(Int) -> T fails io.Error) -> T? {
  before = version_of(file)
  found = read(before.size)
  if version_of(file) == before { some(found) } else { none }
}

// A save can put the `modified` time back, but not `changed`.
type Version { size: Int, modified: FileTime, changed: FileTime }

fn version_of(file: io.File) -> Version {
  details = file_details.metadata_of(file)
  Version { size: details.size, modified: details.modified, changed: details.changed }
}
