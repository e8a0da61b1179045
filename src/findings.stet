// What a search of one file's contents found, at any level of packing.
import ./markers { Marker }

pub type FaultKind =
  | damaged
  | encrypted
  | unsupported_compression
  | unsafe_to_unpack
  | nested_too_deeply
  | too_large(limit: Size)

// An entry, here and below, is one of the outermost archive.
pub data Fault { kind: FaultKind, entry: Text? = none }

// The first entry that has this marker.
pub data MarkedEntry { marker: Marker, name: Text }

pub data Findings {
  markers: List<Marker> = [],
  marked_entries: List<MarkedEntry> = [],
  fault: Fault? = none,
}
