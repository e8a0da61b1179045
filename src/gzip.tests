import system { FakeDisk }
import ./findings { Fault, Findings }
import ./packing { crc_of, flipped, found_only, gzipped, le, searched, zeros }

with Fs, Disk, FileInfo, FileControl = FakeDisk.new()

const damaged = Fault { kind: :damaged }

// A member whose header has every optional field.
fn with_full_header(name: Str, contents: Str) -> List<u8> {
  header = concat([signature, [0x1e], zeros(6), le(3, 2), "abc", name, "\0comment\0"])
  concat([header, le(crc_of(header), 2), gzipped(contents)[10..]])
}

test "markers are found in what's unpacked and in the header, in the policy's order" {
  expect searched(with_full_header("a.nii", "pixels")) == Findings {}
  expect searched(with_full_header("roe.nii", "D\0O\0E\0 roe")) == found_only(["DOE", "ROE"])
}

test "members are one stream, for a marker and for packed data" {
  whole = each(copy "DOE".bytes, gzipped("DOE"))
  cut = each(0..=whole.size)
  expect searched(gzipped(whole[..cut]) + gzipped("") + gzipped(whole[cut..]))
    == found_only(["DOE"])
}

test "a member that's cut anywhere is damaged" {
  whole = with_full_header("a.nii", "pixels")
  expect searched(whole[..each(signature.size..whole.size)]) == found_only(fault: damaged)
  expect searched(whole + whole[..each(1..whole.size)]) == found_only(fault: damaged)
}

test "a change to any byte after the signature is damage" {
  whole = with_full_header("a.nii", "pixels")
  expect searched(flipped(whole, each(signature.size..whole.size))).fault == damaged
}

test "only zeros may follow the last member" {
  expect searched(gzipped("x") + zeros(each(1, 70_000))) == Findings {}
  expect searched(concat([gzipped("x"), zeros(each(0, 9)), "roe"]))
    == found_only(["ROE"], fault: damaged)
}

test "what can still be read of a damaged file is searched" {
  marked = gzipped("DOE pixels")
  bytes =
    each(copy marked[..15], flipped(gzipped("x"), 14) + marked, gzipped("x") + zeros(1) + marked)
  expect searched(bytes) == found_only(["DOE"], fault: damaged)
}
