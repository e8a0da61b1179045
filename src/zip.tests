import system { FakeDisk }
import ./findings { Fault, FaultKind, Findings }
import ./packing {
  ZipEntry, ZipStyle, fault_in, flipped, found_only, gzipped, le, marked_in, searched,
  with_directory, zeros, zipped,
}

with Fs, Disk, FileInfo, FileControl = FakeDisk.new()

const damaged = Fault { kind: :damaged }

fn clean(style: ZipStyle = :plain) -> ZipEntry {
  ZipEntry { name: "a", contents: "pixels".bytes, style }
}

fn marked(style: ZipStyle = :plain) -> ZipEntry {
  ZipEntry { name: "b", contents: "DOE".bytes, style }
}

test "stored and deflated entries are read in every style" {
  style = each(ZipStyle.all)
  method = each(0, 8)
  entries = [
    ZipEntry { name: "d/", mode: 0o42755, method, style },
    ZipEntry { ..clean(style), method },
  ]
  expect searched(zipped(entries) + zeros(each(0, 100))) == Findings {}
  expect searched(
    zipped(entries + [ZipEntry { name: "b", contents: gzipped("DOE"), method, style }])
  ) == marked_in("b")
}

test "an empty zip, a comment, a split mark and a directory in another order are all fine" {
  first = clean().local()
  bytes = each(
    zipped([]),
    concat([zipped([])[..20], le(2, 2), "hi"]),
    with_directory(concat(["PK00", first]), [clean().listing(4)]),
    with_directory(first + first, [clean().listing(first.size), clean().listing(0)]),
  )
  expect searched(bytes) == Findings {}
  expect searched(bytes + [1]).fault == damaged
}

test "a piped entry's end is found wherever the pieces are cut, though it holds a piped zip" {
  style = each(ZipStyle.piped, :piped_wide)
  inner = ZipEntry {
    name: "inner",
    contents: zipped([clean(style), clean(style)]),
    method: 0,
    style,
  }

  bytes = zipped([inner, marked(style)])
  cut = each(0..=bytes.size)
  expect searched(gzipped(bytes[..cut]) + gzipped(bytes[cut..])) == marked_in("b")
}

test "an entry's fault is named, and later entries are still searched" {
  first = clean(each(ZipStyle.plain, :piped))
  (entry, kind): (ZipEntry, FaultKind) = each(
    (ZipEntry { ..first, flags: 1, method: each(0, 8, 99) }, :encrypted),
    (ZipEntry { ..first, method: each(9, 12, 14) }, :unsupported_compression),
    (ZipEntry { ..first, contents: gzipped("x")[..12] }, :damaged),
    (ZipEntry { ..first, name: each("/a", "../a", "a\\..\\b", "C:\\a") }, :unsafe_to_unpack),
    (ZipEntry { ..first, extra: concat(["up", le(7, 2), [1], zeros(4), ".."]) }, :unsafe_to_unpack),
    (
      ZipEntry { ..first, mode: each(0o120777, 0o10600, 0o20600, 0o140600, 0o104700, 0o2700) },
      :unsafe_to_unpack,
    ),
  )
  expect searched(zipped([entry, marked()])) == marked_in("b", fault_in(entry.name, kind))
}

test "what zip read from its standard input isn't a pipe" {
  expect searched(zipped([ZipEntry { ..clean(), name: "-", mode: 0o10600 }])) == Findings {}
}

test "a link counts where its entry is, though only the directory shows it" {
  link = ZipEntry { name: "link", mode: 0o120777 }
  locked = ZipEntry { name: "locked", flags: 1 }
  expect searched(zipped([link, locked, ZipEntry { ..link, name: "later" }]))
    == Findings { fault: fault_in("link", :unsafe_to_unpack), has_unsearched_part: true }
  expect searched(zipped([locked, link])).fault == fault_in("locked", :encrypted)
  expect searched(zipped([locked, ZipEntry { name: "inner", contents: zipped([link]) }])).fault
    == fault_in("locked", :encrypted)
}

test "damage to an entry's data or descriptor doesn't hide the next entry" {
  first = clean(each(ZipStyle.all))
  data_start =
    ZipEntry { ..clean(), style: if first.style.is_wide { :wide } else { :plain } }.local().size - 8
  at = each(data_start..first.local().size)
  findings = searched(flipped(zipped([first, marked()]), at))
  expect findings == marked_in("b", fault_in("a", :damaged))
}

test "a size that's wrong in a local header doesn't hide the next entry" {
  var bytes = zipped([clean(), marked()])
  bytes[18] = each(0, 7, 9, 50)
  expect searched(bytes) == marked_in("b", fault_in("a", :damaged))
}

test "a listing has to agree with its entry" {
  listed = each(
    ZipEntry { ..clean(), name: "b" },
    ZipEntry { ..clean(), method: 0 },
    ZipEntry { ..clean(), flags: 1 },
    ZipEntry { ..clean(), contents: "PIXELS".bytes },
  )
  expect searched(with_directory(clean().local(), [listed.listing(0)])).fault
    == fault_in(listed.name, :damaged)
}

test "a listing that disagrees is noticed in an unsafe entry, and after one" {
  unsafe = each(ZipEntry { ..clean(), name: "../a" }, ZipEntry { ..clean(), mode: 0o120777 })
  (first_method, second_method) = each((8, 8), (0, 8), (8, 0))
  bytes = with_directory(unsafe.local() + clean().local(), [
    ZipEntry { ..unsafe, method: first_method }.listing(0),
    ZipEntry { ..clean(), method: second_method }.listing(unsafe.local().size),
  ])
  expect searched(bytes) == Findings {
    fault: fault_in(unsafe.name, :unsafe_to_unpack),
    has_unsearched_part: first_method != second_method,
  }
}

test "bytes that are in no part, or in two, are damage" {
  local = clean().local()
  holder = ZipEntry { name: "holder", contents: zeros(1) + local, method: 0 }
  bytes = each(
    with_directory(local + local, [clean().listing(0)]),
    with_directory(local + zeros(1), [clean().listing(0)]),
    with_directory(concat([local, "P", local]), [
      clean().listing(0),
      clean().listing(local.size + 1),
    ]),
    with_directory(local, [clean().listing(0), clean().listing(0)]),
    with_directory(holder.local(), [holder.listing(0), clean().listing(37)]),
  )
  expect searched(bytes) == found_only(fault: damaged)
}

test "a zip that's joined to another is searched too" {
  expect searched(zipped([clean()]) + zipped([marked()])) == marked_in("b", damaged)
}

test "a zip that's cut anywhere is damaged, and not just in one entry" {
  bytes = zipped([ZipEntry { ..clean(each(ZipStyle.all)), method: each(0, 8) }])
  expect searched(bytes[..each(4..bytes.size)]) == found_only(fault: damaged)
}

test "every byte of the end records is checked, but for their versions" {
  bytes = zipped([clean(each(ZipStyle.plain, :wide))])
  start = bytes.find_bytes(Record.wide_end.signature) else bytes.size - 22
  at = each(start..bytes.size)
  var changed = copy bytes
  changed[at] ^= 0x10
  is_version = bytes.size - start > 22 and at - start is 12..=15
  expect searched(changed).fault == if is_version { none } else { damaged }
}

test "only deflated entries count toward the limit" {
  expect searched(zipped([clean(), ZipEntry { ..clean(), method: 0 }, clean()]), 12) == Findings {}
  expect searched(zipped([clean(), clean(), marked()]), 11)
    == found_only(fault: Fault { kind: :too_large(11) })
}
