#!/usr/bin/env python3
"""Real writers take their turns in order, though some are killed and many come at once."""
import subprocess
import time

from helpers import PROGRAM, reach

CROWD = 100


def start(command, *operands):
    pipes = dict.fromkeys(["stdin", "stdout", "stderr"], subprocess.PIPE)
    return subprocess.Popen([PROGRAM, command, "db", *operands], text=True, **pipes)


def last_line(process):
    output, errors = process.communicate(timeout=60)
    assert process.returncode == 0, errors
    assert errors in ["", "reach: another writer has the database, so this one is waiting\n"], errors
    return output.splitlines()[-1]


reach("init", "db")
with start("run") as run:
    run.stdin.write("add hub dc\ncommit\n")
    run.stdin.flush()
    assert run.stdout.readline() == "gained hub dc\n"

    line = []
    for command in [("remove", "hub", "dc"), ("add", "never", "saved"), ("add", "hub", "dc")]:
        line.append(start(*command))
        time.sleep(2)
    removal, killed, addition = line
    crowd = [start("add", f"b{i}", "hub") for i in range(CROWD)]
    assert last_line(start("route", "hub", "dc")) == "hub -> dc"
    killed.kill()
    killed.wait()
    run.kill()

assert last_line(removal).startswith("commit 2: links +0 -1")
assert last_line(addition).startswith("commit 3: links +1 -0")
assert len({last_line(writer).split(":")[0] for writer in crowd}) == CROWD
assert last_line(start("status")).startswith(f"commit {CROWD + 3}: sites {CROWD + 2},")
