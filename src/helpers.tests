// Small helpers that the tests of several modules share.
import file_details
import ./items { Item }

// Returns none if nothing is there.
pub fn mode_of(path: Path) -> Int? { file_details.metadata(path, false)?.mode }

pub fn file(name: Str) -> Item { Item { names: [name], kind: :file } }
