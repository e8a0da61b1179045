// What a search of one file's contents found, at any level of packing.
import ./markers { Marker }

pub type FaultKind =
  | damaged
  | encrypted
  | unsupported_compression
  | unsafe_to_unpack
  | nested_too_deeply
  | too_large(limit: Size)

pub data Fault { kind: FaultKind }

pub data Findings { markers: List<Marker> = [], fault: Fault? = none }
