"""Helpers for the Python scripts in this folder, which each start in an empty folder."""
import json
import os
import subprocess
from pathlib import Path


def set_policy(markers, rules, **fields):
    """`rules` maps each pattern to its mode."""
    release = [{"pattern": pattern, "mode": mode} for pattern, mode in rules.items()]
    Path("policy.json").write_text(json.dumps({"markers": markers, "release": release, **fields}))


def command_line(converter, input_path="a.dcm", into="run", options=()):
    paths = ["--policy", "policy.json", "--input", input_path, "--into", into]
    return [os.environ["PROGRAM"], *paths, *options, *converter]


def run_airlock(converter, **arguments):
    """Returns the finished process, whose `stdout` is the report."""
    return subprocess.run(command_line(converter, **arguments), stdout=subprocess.PIPE, encoding="utf-8")
