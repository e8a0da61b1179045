// What a search of one file's contents found, at any level of packing.
import ./markers { Marker }

pub type FaultKind =
  | damaged
  | encrypted
  | unsupported_compression
  | unsafe_to_unpack
  | nested_too_deeply
  | too_large(limit: Size)

// Whether a file with this fault may have a marker that the search couldn't see.
pub fn FaultKind.limits_search(self) -> Bool { self is not :unsafe_to_unpack }

// A file's first fault. An entry, here and below, is one of the outermost archive.
pub data Fault {
  kind: FaultKind,
  entry: Text? = none,
  // This fault doesn't limit the search, but another one in the file does.
  hides_another: Bool = false,
}

// The first entry that has this marker.
pub data MarkedEntry { marker: Marker, name: Text }

pub data Findings {
  markers: List<Marker> = [],
  marked_entries: List<MarkedEntry> = [],
  fault: Fault? = none,
}

// A policy may list a marker twice, but a file is only said to contain it once.
pub fn Findings.of(markers: [Marker]) -> Findings { Findings { markers: Set.of(markers).keys() } }
