// What a search of one file's contents found, at any level of packing.
import ./markers { Marker }

pub data Findings {
  markers: List<FoundMarker> = [],
  // Only the first fault is kept.
  fault: Fault? = none,
  // Whether any fault, even a later one, kept the search from some of the file.
  has_unsearched_part: Bool = false,
}

// `entry` is the first entry of the outermost archive that has the marker, if any does.
pub data FoundMarker { marker: Marker, entry: Text? = none }

// `entry` is the entry of the outermost archive that the fault is in, if it's in one.
pub data Fault { kind: FaultKind, entry: Text? = none }

pub type FaultKind =
  | damaged
  | encrypted
  | unsupported_compression
  | unsafe_to_unpack
  | nested_too_deeply
  | too_large(limit: Size)

// Whether a file with this fault may have a marker that the search couldn't see.
pub fn FaultKind.limits_search(self) -> Bool { self is not :unsafe_to_unpack }

// The findings for something that isn't packed, and so has no entries or faults.
pub fn Findings.of(markers: [Marker]) -> Findings {
  Findings { markers: markers.map(marker => FoundMarker { marker }) }
}
