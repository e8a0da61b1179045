import system { FakeDisk }
import ./findings { Fault, Findings, FoundMarker }
import ./packing {
  TarHeader, fault_in, flipped, found_only, gzipped, marked_in, searched, tar_file, tarred, zeros,
}

with Fs, Disk, FileInfo, FileControl = FakeDisk.new()

const damaged = Fault { kind: :damaged }

fn marked(name: Str) -> List<u8> { tar_file(name, gzipped("DOE")) }

fn pax(key: Str, value: Str, kind: u8 = 'x') -> List<u8> {
  record = "{(key.size + value.size + 10).zero_pad(7)} {key}={value}\n"
  TarHeader { name: "/PaxHeader", kind }.holding(record)
}

fn long_name(name: Str) -> List<u8> {
  TarHeader { name: "././@LongLink", kind: 'L' }.holding("{name}\0")
}

test "a clean tar of any format has no findings, whatever its first name looks like" {
  mark = each("ustar\000", "ustar  ", "")
  folder = TarHeader { name: each("a/", "BZh9/"), kind: '5', mode: 0o2755, mark }.holding("")
  expect searched(tarred([folder, tar_file("a/b", gzipped("x"))]) + zeros(each(0, 1)))
    == Findings {}
}

test "each marker is given with the first outermost entry that has it" {
  inner = gzipped(tarred([tar_file("clean", "x"), marked("deep")]))
  bytes = tarred([
    tar_file("a", "x"),
    tar_file("b", "ROE"),
    tar_file("c", inner),
    tar_file("d", "DOE ROE"),
  ])
  expect searched(each(copy bytes, gzipped(bytes))) == Findings {
    markers: [FoundMarker { marker: "DOE", entry: "c" }, FoundMarker { marker: "ROE", entry: "b" }],
  }
}

test "a long name is the one that's searched and reported" {
  name = "{"x".repeat(150)}/doe"
  entry = each(
    long_name(name) + tar_file("short", ""),
    pax("path", name) + tar_file("short", ""),
    TarHeader { name: "doe", prefix: "x".repeat(150) }.holding(""),
  )
  expect searched(tarred([entry])) == marked_in(name)
}

test "an entry's own pax header is part of it, and a global one isn't" {
  expect searched(tarred([pax("comment", "DOE"), tar_file("a", "")])) == marked_in("a")
  expect searched(tarred([pax("comment", "DOE", 'g'), tar_file("a", "")])) == found_only(["DOE"])
}

test "a size may be given in binary or by a pax header" {
  contents = gzipped("DOE")
  entry = each(
    TarHeader { name: "a", size_field: concat([[0x80], zeros(10), [u8(contents.size)]]) }.holding(
      contents
    ),
    pax("size", "{contents.size}") + TarHeader { name: "a", size_field: [] }.holding(contents),
  )
  expect searched(tarred([entry])) == marked_in("a")
}

test "an unsafe entry is named, and later ones are still searched" {
  header = each(
    TarHeader { name: "a", kind: each('1', '2', '3', '4', '6', 'Z') },
    TarHeader { name: "a", mode: each(0o4700, 0o2700) },
    TarHeader { name: each("/a", "a/../b") },
  )
  expect searched(tarred([header.holding(""), tar_file("/later", ""), marked("b")]))
    == marked_in("b", fault_in(header.name, :unsafe_to_unpack))
}

test "every name of an entry has to be safe, but for one that was cut to fit" {
  entry = each(
    long_name("../a") + pax("path", "a") + tar_file("a", ""),
    pax("path", "/a", 'g') + long_name("a") + tar_file("a", ""),
    pax("path", "a") + tar_file("../a", ""),
  )
  expect searched(tarred([entry])) == found_only(fault: fault_in("a", :unsafe_to_unpack))
  expect searched(tarred([long_name("a/..b"), tar_file("a/..", "")])) == Findings {}
}

test "a sparse entry isn't taken as read" {
  entry = each(
    TarHeader { name: "a", kind: 'S' }.holding(""),
    pax("GNU.sparse.name", "a") + tar_file("b", ""),
  )
  expect searched(tarred([entry])).fault == fault_in("a", :unsupported_compression)
}

test "a tar that's cut short is damaged, in an entry if that's where it ends" {
  bytes = tarred([tar_file("a", zeros(600))])
  expect searched(bytes[..each(263, 511, 1536, 1537, 2048, 2559)]).fault == damaged
  expect searched(bytes[..each(512, 1111, 1112, 1535)]).fault == fault_in("a", :damaged)
}

test "damage to the gzip around a tar is in no entry" {
  expect searched(gzipped(tarred([marked("a"), tar_file("b", zeros(3000))]))[..3000])
    == marked_in("a", damaged)
}

test "entries are searched after a bad header, after an end, and after a header with no entry" {
  before = each(
    flipped(tar_file("a", "x"), 0),
    tarred([tar_file("a", "x")]),
    tar_file("a", "x") + zeros(512),
    long_name("a") + zeros(512),
    long_name("a".repeat(longest_name)),
    TarHeader { name: "x", kind: 'x' }.holding(
      each("9 a=b\n", "3 a=b\n", "6 a=b.", "a=b\n", "9 size=x\n")
    ),
  )
  expect searched(tarred([before, marked("b")])) == marked_in("b", damaged)
}

test "bytes in the padding or after the end are damage" {
  bytes = tarred([tar_file("a", "x")])
  expect searched(flipped(bytes, 600)).fault == fault_in("a", :damaged)
  expect searched(each(flipped(bytes, 1600), bytes + [1])).fault == damaged
}

test "each tar is a level, and only the fault of size has no entry" {
  var bytes = gzipped("x")
  for level in reverse 1..=7 { bytes = tarred([tar_file("level {level}", bytes)]) }
  expect searched(bytes, 1) == Findings {}
  expect searched(tarred([tar_file("top", bytes)])).fault == fault_in("top", :nested_too_deeply)
  expect searched(tarred([tar_file("a", gzipped("xx"))]), 1).fault == Fault { kind: :too_large(1) }
}
