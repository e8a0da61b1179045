#!/usr/bin/env python3
"""Checks that no ACL or extended attribute gives access, or carries data, past the policy."""
import errno
import os
import struct
import sys
from pathlib import Path

from common import run_airlock, set_policy

# Full access for the owner, user 1234, the group, the mask and others, in Linux's encoding.
ACL = struct.pack("<I", 2) + b"".join(
    struct.pack("<HHi", tag, 7, user) for tag, user in [(1, -1), (2, 1234), (4, -1), (16, -1), (32, -1)]
)
CONVERTER = f"""
import os
open("out/a.png", "w").close()
assert os.stat("out/a.png").st_mode & 0o777 == 0o600, "an ACL overrode the creation mask"
os.setxattr("out/a.png", "system.posix_acl_access", {ACL!r})
os.setxattr("out/a.png", "user.patient", b"DOE")
os.setxattr("out", "system.posix_acl_default", {ACL!r})
"""

os.mkdir("shared")
try:
    os.setxattr("shared", "system.posix_acl_default", ACL)
    os.setxattr("shared", "user.probe", b"")
except OSError as error:
    if error.errno != errno.ENOTSUP:
        raise
    Path(os.environ["SKIP_FILE"]).write_text("this disk has no ACLs or extended attributes")
    sys.exit(0)

Path("a.dcm").write_text("DOE")
set_policy(["DOE"], {"*.png": "0640"})


def exit_code(into, converter):
    return run_airlock([sys.executable, "-c", converter], into=into).returncode


assert exit_code("shared/run", CONVERTER) == 0
for path, mode in [("shared/run/released", 0o700), ("shared/run/released/a.png", 0o640)]:
    assert os.stat(path).st_mode & 0o7777 == mode, path
    assert [name for name in os.listxattr(path) if not name.startswith("security.")] == [], path

# An ACL on private/, or on the folder above it, stops the run and is left giving no more access.
os.umask(0o022)
for kind in ["access", "default"]:
    for name, folder in [("private", ".."), ("top", "../..")]:
        into = f"shared/{kind}-{name}"
        converter = f'{CONVERTER}os.setxattr("{folder}", "system.posix_acl_{kind}", {ACL!r})'
        assert exit_code(into, converter) == 3, into
        assert os.listdir(into) == ["private"], into
        assert os.stat(into).st_mode & 0o777 == 0o700, into
        assert os.stat(f"{into}/private").st_mode & 0o777 == 0o700, into
