import system { FakeDisk }
import ./findings { Fault }
import ./packing { found_only, gzipped, searched, zeros }

with Fs, Disk, FileInfo, FileControl = FakeDisk.new()

fn nested(levels: Size, bytes: [u8]) -> List<u8> {
  if levels == 0 { copy bytes } else { gzipped(nested(levels - 1, bytes)) }
}

test "eight levels are opened, and a ninth isn't" {
  expect searched(nested(8, "pixels")) == Findings {}
  expect searched(nested(8, "DOE")) == found_only(["DOE"])
  expect searched(nested(9, "DOE")) == found_only(fault: Fault { kind: :nested_too_deeply })
}

test "other compression is a fault at any level, and its bytes are still searched" {
  signature = each(
    concat([[0xfd], "7zXZ\0"]),
    concat(["BZh9"]),
    concat([[0x28, 0xb5, 0x2f, 0xfd]]),
    concat([[0x04, 0x22, 0x4d, 0x18]]),
    concat(["7z", [0xbc, 0xaf, 0x27, 0x1c]]),
    concat(["Rar!", [0x1a, 0x07, 1, 0]]),
  )
  expect searched(nested(each(0, 1, 8), concat([signature, "DOE"])))
    == found_only(["DOE"], fault: Fault { kind: :unsupported_compression })
}

test "what only resembles packed data, or has it further in, is left as it is" {
  bytes =
    each(concat([""]), concat(["BZhello"]), concat([[0x1f, 0x8b, 0]]), zeros(1) + gzipped("DOE"))
  expect searched(bytes) == Findings {}
}

fn too_large(limit: Size) -> Fault { Fault { kind: :too_large(limit) } }

test "the limit is on the total of all levels, and may be reached" {
  inner = gzipped(zeros(100))
  total = inner.size + 100
  limit = each(1..=total + 1)
  expect searched(gzipped(inner), limit).fault
    == if limit < total { too_large(limit) } else { none }
}

test "the search stops exactly at the limit" {
  bytes = gzipped("DOE ROE")
  expect searched(bytes, 6) == found_only(["DOE"], fault: too_large(6))
  expect searched(bytes, 7) == found_only(["DOE", "ROE"])
}

test "an outer level leaves some of the limit for a marker that comes early in an inner one" {
  expect searched(gzipped(gzipped("DOE") + zeros(5000)), 1000)
    == found_only(["DOE"], fault: too_large(1000))
}
