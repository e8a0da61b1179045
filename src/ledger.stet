// The record of one packed file's search: the markers and faults that have been met, and which
// entry each of them was in.
import system
import ./findings { Fault, FaultKind, Findings, FoundMarker }
import ./markers { Marker, Markers, without_repeats }

// An entry of the outermost archive. `depth` is that of the stream that holds the archive.
type Entry { depth: Size, name: Text? = none, markers: Set<Marker> = Set() }

// A point that the search has passed. A later one has a higher number, at whatever level it is.
pub type Checkpoint { number: Size }

// The fault that comes first in the order of the bytes, and the last checkpoint before it.
type FirstFault { fault: Fault, after: Checkpoint }

pub type Ledger {
  markers: read Markers,
  // How many streams deep the reader is.
  depth: Size = 0,
  entry: Entry? = none,
  // This counts the entries of inner archives too.
  open_entries: Size = 0,
  found: Set<Marker> = Set(),
  first_entry_with: Map<Marker, Text> = Map(),
  latest: Checkpoint = Checkpoint { number: 0 },
  first: FirstFault? = none,
  has_unsearched_part: Bool = false,
}

pub fn Ledger.new(markers: Markers) -> Ledger { Ledger { markers } }

pub fn Ledger.findings(self) -> Findings {
  found = without_repeats(@markers.all.filter(marker => @found.has(marker)))
  Findings {
    markers: found.map(marker => FoundMarker { marker, entry: @first_entry_with.get(marker) }),
    fault: @first?.fault,
    has_unsearched_part: @has_unsearched_part,
  }
}

pub fn Ledger.set_depth(edit self, depth: Size) { @depth = depth }

// This is false while a gzip that's around the archive is being read.
fn Ledger.is_in_entry(self) -> Bool { @entry is some(entry) and entry.depth <= @depth }

// Markers from here to `end_entry` are in this entry, if it gets a name. So are faults, once it
// has.
pub fn Ledger.begin_entry(edit self) {
  if @open_entries == 0 { @entry = Entry { depth: @depth } }
  @open_entries += 1
}

// The name is searched too, since a tar may hold it in two pieces.
pub fn Ledger.name_entry(edit self, bytes: [u8]) {
  name = system.decode_file_name(bytes)
  @note_markers(@markers.found_in_name(name))
  if @open_entries == 1 and edit @entry is some(entry) { entry.name = name }
}

pub fn Ledger.end_entry(edit self) {
  @open_entries -= 1
  if @open_entries == 0 and @entry.take() is some(entry) and entry.name is some(name) {
    for marker in entry.markers { _ = @first_entry_with.get_or_insert(marker, name) }
  }
}

pub fn Ledger.note_markers(edit self, markers: [Marker]) {
  @found.extend(markers)
  if @is_in_entry() and edit @entry is some(entry) { entry.markers.extend(markers) }
}

// Returns a checkpoint that's after every fault so far.
pub fn Ledger.checkpoint(edit self) -> Checkpoint {
  @latest.number += 1
  @latest
}

fn Ledger.has_fault_before(self, point: Checkpoint) -> Bool {
  @first is some(first) and first.after.number < point.number
}

// Whether no fault at this checkpoint, or after it, could change the findings.
pub fn Ledger.is_settled_before(self, point: Checkpoint) -> Bool {
  @has_fault_before(point) and @has_unsearched_part
}

// Notes a fault in the bytes that are being read.
pub fn Ledger.note(edit self, kind: FaultKind) {
  claim @first is not none
  claim @has_unsearched_part == (old @has_unsearched_part or kind is not :unsafe_to_unpack)

  if kind.limits_search() { @has_unsearched_part = true }
  if @first is none { @put_first(@latest, kind) }
}

// Notes a fault that lies right at an earlier checkpoint, but has only come to light now. It goes
// ahead of all that have been noted since then.
pub fn Ledger.note_at(edit self, point: Checkpoint, kind: FaultKind) {
  @note(kind)
  if not @has_fault_before(point) { @put_first(point, kind) }
}

// Notes that the archive that began at `start` has no end. If the first fault is damage inside it,
// that becomes the whole archive's, and no longer that of one of its entries.
pub fn Ledger.note_cut_short(edit self, start: Checkpoint) {
  if @first?.fault.kind is some(:damaged) { @note_at(start, :damaged) } else { @note(:damaged) }
}

fn Ledger.put_first(edit self, after: Checkpoint, kind: FaultKind) {
  has_entry = @is_in_entry() and kind is not :too_large(_)
  fault = Fault { kind, entry: if has_entry { @entry?.name } else { none } }
  @first = FirstFault { fault, after }
}
