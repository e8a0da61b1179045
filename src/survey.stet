// Lists and scans everything in the working folder. It works through an open io.Folder, which
// follows no symbolic link, and it opens nothing but regular files and folders.
import file_details
import io
import system
import unix { Metadata }
import xxh { Xxh64 }
import ./findings { Findings }
import ./items { Item, Kind, Stamp }
import ./links { Target }
import ./markers { Marker, Markers, without_repeats }
import ./modes { Mode }
import ./policy { Policy }
import ./unpack

// The names that were found for one inode.
data Inode { metadata: Metadata, names: List<Text> = [] }

pub fn survey(work: io.Folder, policy: Policy) -> List<Item> {
  // All of a file's names have to be counted before it's known to be safe to touch.
  find_inodes(work).map(inode => examine(work, inode, policy))
}

fn find_inodes(work: io.Folder) -> List<Inode> {
  var inodes = Map<(Int, Int), Inode>(), unlisted: List<Text> = [""]
  while unlisted.pop() is some(folder) {
    for child in work.list_names(folder) {
      name = if folder.is_empty() { copy child } else { "{folder}/{child}" }
      metadata = file_details.metadata_in(work, name) else fail work.error(name, :changed)
      if metadata.kind is :folder {
        restore_access(work, name, metadata, 0o700)
        unlisted.push(name)
      }

      inodes.get_or_insert((metadata.device, metadata.inode), Inode { metadata }).names.push(name)
    }
  }

  inodes.values()
}

// A converter may leave a mode such as 0000, which would keep even the owner from inspecting it.
// The sticky bit goes too, since in a folder like /tmp the runtime won't change a hard-linked file.
fn restore_access(work: io.Folder, name: Str, metadata: Metadata, owner_bits: Int) {
  mode = (metadata.mode | owner_bits) & ~0o1000
  if mode != metadata.mode { file_details.set_metadata(work, name, mode: mode) }
}

fn examine(work: io.Folder, inode: Inode, policy: Policy) -> Item {
  // A file that also has a name outside is marked, and is neither read nor changed.
  claim if inode.is_linked_outside() { io.Folder.open never called and restore_access never called }
  claim if succeeds { result.is_linked_outside == inode.is_linked_outside() }

  // A packed file is searched, and nothing that the search finds is dropped.
  claim if succeeds {
    after read_contents returned Contents { is_packed: true, .. } { unpack.search returned _ }
  }

  claim if succeeds and unpack.search called {
    last unpack.search returned inside and result.findings == inside
  }

  name = inode.names[0]
  var item = Item {
    names: inode.names,
    kind: kind_of(work, name, inode.metadata),
    mode: Mode(inode.metadata.mode),
    is_linked_outside: inode.is_linked_outside(),
    stamp: Stamp.of(inode.metadata),
  }

  if item.kind is :link(target) {
    item.findings = Findings.of(policy.markers.found_in_name(target.text()))
  }

  if item.kind is :file and not item.is_linked_outside {
    restore_access(work, name, inode.metadata, 0o400)

    // Not every disk can tell. Either way, a later write can't reach the copy that's released.
    item.has_writer = work.is_open_for_writing(name) is some(true)
    file = work.open(name)
    contents = read_contents(file, policy.markers, _ => {})
    item.findings = if contents.is_packed {
      unpack.search(file, policy)
    } else {
      Findings.of(without_repeats(contents.markers))
    }

    item.checksum = contents.checksum
  }

  item
}

// A folder's link count says how many folders it holds, and not how many names it has.
fn Inode.is_linked_outside(self) -> Bool {
  claim if @metadata.kind is :file { result == (@metadata.links > @names.size) }

  @metadata.kind is not :folder and @metadata.links > @names.size
}

fn kind_of(work: io.Folder, name: Str, metadata: Metadata) -> Kind {
  match metadata.kind {
    :file => :file
    :folder => :folder
    :link => :link(target_of(work, name))
    :pipe => :special(:pipe)
    :socket => :special(:socket)
    :char_device | :block_device => :special(:device)
    :unknown => fail work.error(name, :unsupported)
  }
}

fn target_of(work: io.Folder, name: Str) -> Target {
  text = system.decode_file_name(file_details.link_target_in(work, name))
  match FileInfo.real_path_of(work.handle) {
    :ok(work_path) => Target.new(text, work_path)
    :failed(reason) => fail work.error("", reason)
  }
}

pub data Contents { markers: List<Marker>, checksum: u64, is_packed: Bool }

// Reads a whole file without unpacking it, and passes each piece on to `forward`.
pub fn read_contents(
  file: io.File,
  markers: Markers,
  forward: fn([u8]) fails io.Error,
) -> Contents {
  var scan = markers.start_scan(), hash = Xxh64.new(), head = List<u8>()
  file.read_with(piece => {
    head.extend(piece.first_items(unpack.head_size - head.size))
    scan.add(piece)
    hash.add(piece)
    forward(piece)
  })

  Contents { markers: scan.found(), checksum: hash.digest(), is_packed: unpack.is_packed(head) }
}
