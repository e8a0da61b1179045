#!/usr/bin/env python3
"""Checks every short link target against where Linux itself says that it leads."""
import itertools
import json
import os
import subprocess
from pathlib import Path

STEPS = ["..", ".", "", "a.png", "d", "alias", "out"]
TARGETS = ["/".join(steps) for size in range(1, 5) for steps in itertools.product(STEPS, repeat=size)]
LINKS = {f"{folder}{at}.link": target for folder in ["", "d/"] for at, target in enumerate(TARGETS) if target}

tree = Path("tree")
(tree / "d").mkdir(parents=True)
for name in ["a.png", "d/a.png"]:
    (tree / name).write_text(name)
os.symlink("d", tree / "alias")
for name, target in LINKS.items():
    os.symlink(target, tree / name)

Path("a.dcm").write_text("DOE")


def run(links):
    policy = {"markers": ["DOE"], "release": [{"pattern": "*", "mode": "0600"}], "links": links}
    Path("policy.json").write_text(json.dumps(policy))
    options = ["--policy", "policy.json", "--input", "a.dcm", "--into", links]
    converter = ["cp", "-a", f"{tree.resolve()}/.", "out"]
    assert subprocess.run([os.environ["PROGRAM"], *options, *converter], stdout=subprocess.DEVNULL).returncode == 1


run("keep")
run("copy")
assert not any(path.is_symlink() for path in Path("copy/released").rglob("*"))

for name, target in LINKS.items():
    original = Path("keep/private/work/out", name)
    released, copied = Path("keep/released", name), Path("copy/released", name)
    steps = [step for step in target.split("/") if step not in ["", "."]]
    goes_straight = (
        not target.startswith("/")
        and not {"alias", "out"} & set(steps)
        and ".." not in itertools.dropwhile(lambda step: step == "..", steps)
    )
    assert released.is_symlink() == (goes_straight and original.is_file()), f"{name} -> {target}"
    assert copied.exists() == released.is_symlink(), f"{name} -> {target}"
    if released.is_symlink():
        assert released.read_text() == copied.read_text() == original.read_text(), f"{name} -> {target}"
