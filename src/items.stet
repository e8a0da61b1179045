// What was found in the converter's working folder.
import system
import unix
import ./findings { Findings }
import ./links { Target }
import ./modes { Mode }

// One inode, with every name that it has in the working folder, such as out/a.png. So what's known
// about a file is known for all its hard links.
pub data Item {
  names: List<Text>,
  kind: Kind,
  mode: Mode = 0o600,
  // What was found in a file's contents, or in a link's target.
  findings: Findings = Findings {},
  // It has more hard links than names. Such a file isn't opened, so its markers aren't known.
  is_linked_outside: Bool = false,
  has_writer: Bool = false,
  stamp: Stamp? = none,
  // A checksum of a file's contents, which shows a change that kept its size and time.
  checksum: u64? = none,
}

// Tells whether a file is still the one that was inspected.
pub data Stamp { device: Int, inode: Int, size: Int, modified: system.FileTime }

pub fn Stamp.of(file: unix.Metadata) -> Stamp {
  Stamp { device: file.device, inode: file.inode, size: file.size, modified: file.modified }
}

// A file to copy: where to open it, and what it was like when it was inspected.
pub data Source { name: Text, stamp: Stamp?, checksum: u64? }

pub fn Item.as_source(self, name: Str) -> Source {
  Source { name, stamp: @stamp, checksum: @checksum }
}

pub type Kind = file | link(Target) | folder | special(Special)

pub type Special = pipe | socket | device

// Returns the path that a name would have in the release, or none if it isn't below out/.
pub fn result_path(name: Str) -> Str? {
  claim (result is not none) == name.starts_with("out/")
  claim if result is some(path) { name.bytes == "out/".bytes + path.bytes }

  name.strip_prefix("out/")
}

expect result_path("out/a/b.png") == "a/b.png"
expect result_path(each("out", "output/a.png", "tmp/out/a.png")) is none
