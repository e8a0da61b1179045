#!/usr/bin/env python3
"""Results whose sizes or counts need more than 32 or 16 bits, and one that's over the default limit."""
import gzip
import os
import struct
import zipfile
import zlib
from pathlib import Path

from common import run_airlock, set_policy

BLOCK = bytes(1 << 24)
BLOCKS = 257


def deflated(data, flush):
    packer = zlib.compressobj(wbits=-15)
    return packer.compress(data) + packer.flush(flush)


# Compressing one block and repeating it is much quicker than compressing them all.
zeros, zeros_crc = deflated(BLOCK, zlib.Z_FULL_FLUSH) * BLOCKS, 0
for _ in range(BLOCKS):
    zeros_crc = zlib.crc32(BLOCK, zeros_crc)


def after_zeros(end):
    return zeros + deflated(end, zlib.Z_FINISH), zlib.crc32(end, zeros_crc), len(BLOCK) * BLOCKS + len(end)


def as_gzip(data, crc, size):
    return gzip.compress(b"")[:10] + data + struct.pack("<II", crc, size % 2**32)


def save_zip(path, data, crc, size):
    with zipfile.ZipFile(path, "w") as archive:
        info = zipfile.ZipInfo("scan.nii")
        info.compress_type, info.CRC, info.file_size, info.compress_size = zipfile.ZIP_DEFLATED, crc, size, len(data)
        info.header_offset = 0
        archive.fp.write(info.FileHeader(zip64=True) + data)
        archive.start_dir = archive.fp.tell()
        archive.filelist.append(info)


os.mkdir("made")
clean = after_zeros(b"pixels")
Path("made/clean.gz").write_bytes(as_gzip(*clean))
Path("made/over.gz").write_bytes(as_gzip(*clean) * 3)
save_zip("made/marked.zip", *after_zeros(b"DOE^JANE"))
with zipfile.ZipFile("made/many.zip", "w", zipfile.ZIP_DEFLATED) as archive:
    for number in range(70_000):
        archive.writestr(f"{number}.dcm", "pixels")

Path("a.dcm").write_text("DOE^JANE")
set_policy(["DOE^JANE"], {"*": "0640"})
run = run_airlock(["sh", "-c", 'cp "$0"/* out', os.path.abspath("made")])
assert sorted(os.listdir("run/released")) == ["clean.gz", "many.zip"], run
assert [line.split('"out/')[1] for line in run.stdout.splitlines() if line.startswith("withheld")] == [
    'marked.zip": it contains the marker "DOE^JANE" (entry "scan.nii")',
    'over.gz": it unpacks to more than 10000000000 bytes',
], run
