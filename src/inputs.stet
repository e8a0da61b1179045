// Gives the converter a private copy of its input, so that it never handles the original.
import io
import system

// Copies a file, or the contents of a folder, into `destination`. A link or a special file in that
// folder is refused, since it could bring in data that isn't made up.
pub fn copy_input(input: Path, destination: io.Folder) {
  found = io.stat(input) else fail io.error(input, :missing)
  if found.kind is :folder {
    return copy_contents(io.Folder.open_to_read(input), destination)
  }

  if found.kind is not :file { fail io.error(input, :not_file) }

  name = input.name() else fail io.error(input, :invalid)
  copy_file(io.open(input), destination, system.decode_file_name(name.bytes))
}

fn copy_contents(source: io.Folder, destination: io.Folder) {
  for entry in source.walk(enter: _ => true) {
    if entry.stat.kind is :folder {
      destination.make_folders(entry.name, mode: 0o700, durable: false)
    } else {
      copy_file(source.open(entry.name), destination, entry.name)
    }
  }
}

fn copy_file(original: io.File, destination: io.Folder, name: Str) {
  duplicate = destination.create_new(name, replacing: none, mode: 0o600)
  original.read_with(piece => duplicate.add(piece))
  duplicate.close()
}
