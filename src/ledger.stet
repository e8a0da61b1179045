// The record of one packed file's search: the markers and faults that have been met, and which
// entry each of them was in.
import system
import ./findings { Fault, FaultKind, Findings, FoundMarker }
import ./markers { Marker, Markers, without_repeats }

// An entry of the outermost archive. `depth` is that of the stream that holds the archive.
type Entry { depth: Size, name: Text? = none, markers: Set<Marker> = Set() }

pub type Ledger {
  markers: read Markers,
  // How many streams deep the reader is.
  depth: Size = 0,
  entry: Entry? = none,
  // This counts the entries of inner archives too.
  open_entries: Size = 0,
  found: Set<Marker> = Set(),
  first_entry_with: Map<Marker, Text> = Map(),
  pub readonly fault: Fault? = none,
  pub readonly has_unsearched_part: Bool = false,
}

pub fn Ledger.new(markers: Markers) -> Ledger { Ledger { markers } }

pub fn Ledger.findings(self) -> Findings {
  found = without_repeats(@markers.all.filter(marker => @found.has(marker)))
  Findings {
    markers: found.map(marker => FoundMarker { marker, entry: @first_entry_with.get(marker) }),
    fault: @fault,
    has_unsearched_part: @has_unsearched_part,
  }
}

pub fn Ledger.set_depth(edit self, depth: Size) { @depth = depth }

// This is false while a gzip that's around the archive is being read.
fn Ledger.is_in_entry(self) -> Bool { @entry is some(entry) and entry.depth <= @depth }

// Markers from here to `end_entry` are in this entry, if it gets a name. So are faults, once it
// has.
pub fn Ledger.begin_entry(edit self) {
  if @open_entries == 0 { @entry = Entry { depth: @depth } }
  @open_entries += 1
}

// The name is searched too, since a tar may hold it in two pieces.
pub fn Ledger.name_entry(edit self, bytes: [u8]) {
  name = system.decode_file_name(bytes)
  @note_markers(@markers.found_in_name(name))
  if @open_entries == 1 and edit @entry is some(entry) { entry.name = name }
}

pub fn Ledger.end_entry(edit self) {
  @open_entries -= 1
  if @open_entries == 0 and @entry.take() is some(entry) and entry.name is some(name) {
    for marker in entry.markers { _ = @first_entry_with.get_or_insert(marker, name) }
  }
}

pub fn Ledger.note_markers(edit self, markers: [Marker]) {
  @found.extend(markers)
  if @is_in_entry() and edit @entry is some(entry) { entry.markers.extend(markers) }
}

// Only the first fault is kept.
pub fn Ledger.note(edit self, kind: FaultKind) {
  claim @fault is not none
  claim @has_unsearched_part == (old @has_unsearched_part or kind is not :unsafe_to_unpack)

  if kind.limits_search() { @has_unsearched_part = true }
  if @fault is not none { return }
  has_entry = @is_in_entry() and kind is not :too_large(_)
  @fault = Fault { kind, entry: if has_entry { @entry?.name } else { none } }
}

// For a fault that lies before the one that was noted, but only shows later.
pub fn Ledger.replace_fault(edit self, kind: FaultKind) {
  @fault = none
  @note(kind)
}
