#!/usr/bin/env python3
"""Packs generated files with Python's own libraries, and compares the report with a plain model's."""
import gzip
import io
import lzma
import os
import random
import stat
import subprocess
import tarfile
import zipfile
import zlib
from dataclasses import dataclass, field
from pathlib import Path

from common import run_airlock, set_policy

MARKERS = ["DOE^JANE", "Müller"]
ENCODINGS = ["utf-8", "utf-16-le", "utf-16-be", "utf-32-le", "utf-32-be", "latin-1"]
UNSAFE = "it's unsafe to unpack"
rng = random.Random(int(os.environ.get("SEED", 1)))


@dataclass
class File:
    """`markers` maps each marker to its entry or None, and `fault` is a reason and the same."""

    data: bytes
    markers: dict = field(default_factory=dict)
    fault: tuple = None
    unpacked: int = 0
    is_readable: bool = True

    def add_entry(self, name, inner, is_unsafe):
        for marker in [*inner.markers, *(marker for marker in MARKERS if marker in name)]:
            self.markers.setdefault(marker, name)
        reason = UNSAFE if is_unsafe else inner.fault and inner.fault[0]
        self.fault = self.fault or (reason and (reason, name))
        self.unpacked += inner.unpacked
        self.is_readable &= inner.is_readable

    def reasons(self):
        found = [(f'it contains the marker "{m}"', self.markers[m]) for m in MARKERS if m in self.markers]
        found += [self.fault] if self.fault else []
        return "; ".join(why + (f' (entry "{entry}")' if entry else "") for why, entry in found)


class Pipe(io.BytesIO):
    def seek(self, *_):
        raise OSError


def plain():
    size = rng.choice([0, 1, 100, 512, 5000, 70_000])
    noise = rng.randbytes(size)
    data = b"." + rng.choice([noise, bytes(size), noise.hex().encode(), noise[:7] * size, b"PK\7\10" * size])
    if rng.random() < 0.85:
        return File(data[: size + 1] if size else b"")
    marker, at = rng.choice(MARKERS), rng.randint(1, len(data))
    spelling = rng.choice([marker, marker.upper(), marker.lower()]).encode(rng.choice(ENCODINGS))
    return File(data[:at] + spelling + data[at:], {marker: None})


def member(data):
    strategy = rng.choice([zlib.Z_DEFAULT_STRATEGY, zlib.Z_FIXED, zlib.Z_RLE, zlib.Z_HUFFMAN_ONLY])
    packer = zlib.compressobj(rng.choice([0, 1, 9]), zlib.DEFLATED, 31, rng.choice([1, 8]), strategy)
    at = rng.randint(0, len(data))
    return packer.compress(data[:at]) + packer.flush(zlib.Z_SYNC_FLUSH) + packer.compress(data[at:]) + packer.flush()


def gzipped(inner):
    at = rng.randint(0, len(inner.data))
    data = member(inner.data[:at]) + member(inner.data[at:])
    return File(data, inner.markers, inner.fault, inner.unpacked + len(inner.data), inner.is_readable)


def entries(levels):
    for number in range(rng.randint(1, 3)):
        folder = rng.choices(["", "día/", "long/" * 25, "DOE^JANE/", "../", "/"], [40, 10, 10, 2, 1, 1])[0]
        mode = rng.choices([0o644, 0o4755], [50, 1])[0]
        yield f"{folder}{number}", mode, generated(levels - 1), folder in ("../", "/") or mode != 0o644


def tarred(entries):
    file, out = File(b""), io.BytesIO()
    form = rng.choice([tarfile.USTAR_FORMAT, tarfile.GNU_FORMAT, tarfile.PAX_FORMAT])
    with tarfile.open(fileobj=out, mode="w", format=form, encoding="utf-8") as archive:
        for name, mode, inner, is_unsafe in entries:
            info = tarfile.TarInfo(name)
            info.mode, info.size = mode, len(inner.data)
            archive.addfile(info, io.BytesIO(inner.data))
            file.add_entry(name, inner, is_unsafe)
    file.data = out.getvalue()
    return file


def zipped(entries):
    file, out = File(b""), rng.choice([io.BytesIO, Pipe])()
    with zipfile.ZipFile(out, "w") as archive:
        for name, mode, inner, is_unsafe in entries:
            info = zipfile.ZipInfo(name)
            info.external_attr = (stat.S_IFREG | mode) << 16
            info.compress_type = rng.choice([zipfile.ZIP_STORED, zipfile.ZIP_DEFLATED])
            with archive.open(info, "w", force_zip64=rng.random() < 0.3) as entry:
                entry.write(inner.data)
            file.add_entry(name, inner, is_unsafe)
            file.unpacked += len(inner.data) if info.compress_type else 0
    file.data = out.getvalue()
    return file


def generated(levels):
    if levels == 0 or rng.random() < 0.25:
        return plain()
    return rng.choice([tarred, zipped, lambda _: gzipped(generated(levels - 1))])(entries(levels))


def reasons_for(contents, limit=10**10):
    """Runs the program on these results, and returns why each was withheld, or "" if it wasn't."""
    subprocess.run(["rm", "-rf", "run", "made"], check=True)
    os.mkdir("made")
    for number, data in enumerate(contents):
        Path(f"made/{number:06}").write_bytes(data)
    Path("a.dcm").write_text(" ".join(MARKERS), encoding="utf-8")
    set_policy(MARKERS, {"*": "0640"}, max_unpacked_bytes=limit)
    run = run_airlock(["sh", "-c", 'cp -r "$0"/. out', os.path.abspath("made")])
    lines = run.stdout.split("\n")[:-2]
    assert run.returncode in (0, 1) and len(lines) == len(contents), run
    reasons = [line.split(": ", 1)[1] if line.startswith("withheld") else "" for line in lines]
    released = {int(path.name): path.read_bytes() for path in Path("run/released").iterdir()}
    assert released == {number: data for number, data in enumerate(contents) if not reasons[number]}
    return reasons


def damaged(data):
    at = rng.randrange(len(data))
    return rng.choice([data[:at], data[:at] + bytes([data[at] ^ 1 << rng.randrange(8)]) + data[at + 1 :]])


def gzip_accepts(data):
    try:
        gzip.decompress(data)
        return True
    except (OSError, EOFError, zlib.error):
        return False


files = [generated(4) for _ in range(600)]
for number, (file, reasons) in enumerate(zip(files, reasons_for([file.data for file in files]))):
    assert reasons == file.reasons(), (number, reasons, file.reasons())

# The limit may be reached, but not passed.
for file in [file for file in files if file.unpacked > 1 and not file.reasons()][:20]:
    assert reasons_for([file.data], file.unpacked) == [""]
    assert reasons_for([file.data], file.unpacked - 1) == [f"it unpacks to more than {file.unpacked - 1} bytes"]

# No damage after a zip's or a gzip's signature gets a marker released, or ends the run. But a gzip
# that's cut between two members is whole, and may have lost its marker.
bad = [file.data for file in files if file.markers and file.data[:2] in (b"PK", b"\x1f\x8b") and len(file.data) < 20_000]
broken = [data[:4] + damaged(data[4:]) for data in bad for _ in range(40)]
for number, (data, reasons) in enumerate(zip(broken, reasons_for(broken))):
    assert reasons or (len(data) < len(bad[number // 40]) and gzip_accepts(data)), number

# Damaged DEFLATE is refused just when zlib refuses it.
members = [member(rng.randbytes(300).hex().encode() * 2) for _ in range(30)]
broken = [data[:10] + damaged(data[10:]) for data in members for _ in range(100)]
for number, (data, reasons) in enumerate(zip(broken, reasons_for(broken))):
    assert reasons == ("" if gzip_accepts(data) else "it's damaged"), (number, reasons)

# Whatever is spliced into an archive's structure, the run ends with a line for each file.
small = [file.data for file in files if 512 < len(file.data) < 12_000 and file.data[:1] != b"."]
spliced = []
for data in rng.choices(small, k=3000):
    for _ in range(rng.randint(1, 4)):
        at, other = rng.randrange(min(len(data), 2048)), rng.choice(small)
        patch = rng.choice([b"\xff" * 8, bytes(8), b"9" * 8, other[rng.randrange(512) :][:600]])[: rng.choice([2, 4, 600])]
        data = data[:at] + patch + data[at + rng.choice([0, len(patch)]) :]
    spliced.append(data)
reasons_for(spliced)


def faulty(levels):
    """Like `generated`, but many entries are unsafe, and some files can't be read in full."""
    if levels == 0 or rng.random() < 0.25:
        if rng.random() < 0.85:
            return plain()
        clean = member(b"pixels")
        unreadable = [lzma.compress(bytes(1000)), clean[:-1], clean + b"more", zipped([("a", 0o644, File(b"x"), False)]).data[:-1]]
        return File(rng.choice(unreadable), is_readable=False)
    if rng.random() < 0.2:
        return gzipped(faulty(levels - 1))
    kinds = rng.choices([("", 0o644, False), ("../", 0o644, True), ("", 0o4755, True)], [2, 1, 1], k=rng.randint(1, 3))
    made = [(f"{folder}{at}", mode, faulty(levels - 1), is_unsafe) for at, (folder, mode, is_unsafe) in enumerate(kinds)]
    return rng.choice([tarred, zipped])(made)


def check_warnings(inputs):
    subprocess.run(["rm", "-rf", "run", "made"], check=True)
    os.mkdir("made")
    expected = []
    for number, file in enumerate(inputs):
        Path(f"made/{number:06}").write_bytes(file.data)
        if not file.is_readable:
            expected.append(f'"in/{number:06}" couldn\'t be searched in full')
        elif not file.markers:
            expected.append(f'"in/{number:06}" contains no marker, so a copy of it wouldn\'t be noticed')

    for marker in [*MARKERS, "ROE^RICH"]:
        if any(marker in file.markers for file in inputs):
            continue
        if all(file.is_readable for file in inputs):
            expected.append(f'no input contains the marker "{marker}"')
        else:
            expected.append(f'the marker "{marker}" wasn\'t found in any input')

    set_policy([*MARKERS, "ROE^RICH"], {})
    run = run_airlock(["true"], input_path="made")
    assert run.returncode == 0, run
    for line, warning in zip(run.stdout.split("\n")[:-2], expected, strict=True):
        assert line == f"warning: {warning}", (line, warning)


# An input is said to have no marker only if all of it was read, whichever of its faults comes first.
inputs = [faulty(3) for _ in range(600)]
check_warnings(inputs)
check_warnings([file for file in inputs if file.is_readable])
