#!/usr/bin/env python3
"""Checks that a run ends the same way after a signal, however many SIGINTs follow it, and when."""
import itertools
import os
import signal
import subprocess
import time
from concurrent.futures import ThreadPoolExecutor
from pathlib import Path
from signal import SIGHUP, SIGINT, SIGQUIT, SIGTERM

from common import command_line, set_policy

Path("a.dcm").write_text("DOE")
set_policy(["DOE"], {"*": "0644"})

OPENED = "airlock: nothing was released: the converter opened the private folder to other users\n"
INTERRUPTED = "airlock: nothing was released: the run was interrupted\n"
TIMED_OUT = "airlock: nothing was released: the converter's processes were still running at the time limit\n"
OPEN = "chmod -R a+rX ../..;"
DAEMON = "touch out/a.png; echo $$ > tmp/converter; setsid sleep 30 & echo $! > tmp/daemon;"
READY = "touch tmp/ready;"

# Each is the options, the converter and the message. The signals start once it has made tmp/ready.
RUNS = {
    "plain": (["--timeout", "60s"], f"{DAEMON} {READY} exec sleep 60", INTERRUPTED),
    "writable": (["--timeout", "60s"], f"chmod 777 .. ../..; {DAEMON} {READY} wait", OPENED),
    "quick": ([], f"{OPEN} {DAEMON} {READY} wait", OPENED),
    "slow": ([], f"trap 'sleep 1; exit 1' TERM; {OPEN} {DAEMON} {READY} wait", OPENED),
    "deaf": ([], f"trap '' TERM; {DAEMON} {READY} wait", INTERRUPTED),
    "gone": ([], f"{OPEN} {DAEMON} {READY}", OPENED),
    "late": (["--timeout", "2s"], f"trap '{READY} sleep 30' TERM; {DAEMON} wait", TIMED_OUT),
}

# The seconds before each further SIGINT. They go on until the program has ended.
PAUSES = {"none": [], "one": [0.5], "many": itertools.repeat(0.1), "flood": itertools.repeat(0.0005)}


def wait_until(is_done):
    give_up = time.monotonic() + 30
    while not is_done():
        assert time.monotonic() < give_up
        time.sleep(0.01)


def start(folder, options, converter, handling="--default-signal"):
    command = command_line(["sh", "-c", converter], into=folder, options=options)
    process = subprocess.Popen(
        ["sh", "-c", 'ulimit -c 0; exec "$@"', "sh", "env", handling, *command],
        stdout=subprocess.PIPE,
        stderr=subprocess.STDOUT,
        text=True,
    )
    wait_until(Path(folder, "private/work/tmp/ready").exists)
    return process


def status(pid):
    try:
        return dict(line.split(":\t", 1) for line in Path(f"/proc/{pid}/status").read_text().splitlines())
    except (FileNotFoundError, ProcessLookupError):
        return {"State": "Z"}


def send_first(process, first):
    process.send_signal(first)
    # Linux doesn't keep the order of signals that are pending together.
    wait_until(lambda: (now := status(process.pid))["State"][0] == "Z" or int(now["ShdPnd"], 16) == 0)
    time.sleep(0.05)


def check(case):
    run, first, pauses = case
    options, converter, message = RUNS[run]
    folder = Path(f"{run}-{first.name}-{pauses}")
    process = start(folder, options, converter)
    send_first(process, first)
    for pause in PAUSES[pauses]:
        time.sleep(pause)
        if process.poll() is not None:
            break
        process.send_signal(SIGINT)

    printed = process.communicate()[0]
    pids = [int((folder / "private/work/tmp" / name).read_text()) for name in ["converter", "daemon"]]
    running = [pid for pid in pids if status(pid)["State"][0] != "Z"]
    for pid in running:
        os.kill(pid, signal.SIGKILL)

    modes = [path.stat().st_mode & 0o777 for path in (folder, folder / "private")]
    ending = (process.returncode, printed, running, modes, os.listdir(folder))
    assert ending == (-first, message, [], [0o700, 0o700], ["private"]), (folder, ending)


with ThreadPoolExecutor(8) as pool:
    list(pool.map(check, itertools.product(RUNS, [SIGINT, SIGQUIT, SIGTERM, SIGHUP], PAUSES)))

# Of the other signals that may follow, only a stronger one changes the exit status.
for first, second, strongest in [(SIGINT, SIGTERM, SIGTERM), (SIGINT, SIGHUP, SIGINT), (SIGHUP, SIGQUIT, SIGQUIT)]:
    process = start(f"{first.name}-{second.name}", *RUNS["deaf"][:2])
    send_first(process, first)
    process.send_signal(second)
    assert (process.communicate()[0], process.returncode) == (INTERRUPTED, -strongest), (first, second)

# Signals that were ignored at the start, as they are in a script's background job, stay ignored.
for names in ["INT", "INT,QUIT,TERM,HUP"]:
    process = start(names, [], f"{READY} while [ -e tmp/ready ]; do sleep 0.2; done", f"--ignore-signal={names}")
    for name in names.split(","):
        process.send_signal(signal.Signals[f"SIG{name}"])
    Path(names, "private/work/tmp/ready").unlink()
    process.communicate()
    assert process.returncode == 0, names

# Once the converter has ended, a Ctrl-C needn't wait for the inspection.
process = start("inspection", [], f"truncate -s 20G tmp/holes; {READY}")
time.sleep(0.5)
process.send_signal(SIGINT)
process.communicate()
assert process.returncode == -SIGINT and os.listdir("inspection") == ["private"]
os.remove("inspection/private/work/tmp/holes")
