#!/usr/bin/env python3
"""Whatever commits came before, a database opens almost as fast as it does after a `rebuild`."""
import os
import random
import select
import shutil
import subprocess
import time

from helpers import PROGRAM, cpu_seconds


def create(db, links):
    cpu_seconds("init", db)
    cpu_seconds("run", db, script=commit("add", links))
    cpu_seconds("rebuild", db)


def commit(verb, links):
    return "".join(f"{verb} {start} {end}\n" for start, end in links) + "commit\n"


def flap(links):
    return commit("remove", links) + commit("add", links)


def sites(prefix, count):
    return [f"{prefix}{i}" for i in range(count)]


def join(starts, ends):
    return [(start, end) for start in starts for end in ends]


def star(count):
    return join(sites("b", count), ["hub"]) + join(["hub"], sites("b", count))


def check(db, source):
    """`status` loads every pair, and `from` only one source's."""
    commands = [("status", db), ("from", db, source)]
    before = [min(cpu_seconds(*command) for _ in range(2)) for command in commands]
    cpu_seconds("rebuild", db)
    for command, spent in zip(commands, before):
        limit = 6 * cpu_seconds(*command) + 0.05
        assert spent < limit, f"{command} took {spent:.2f} s, and may take {limit:.2f} s"
    shutil.rmtree(db)


def repeat_and_kill(db, script, seconds):
    command = [PROGRAM, "run", db]
    with subprocess.Popen(command, stdin=subprocess.PIPE, stdout=subprocess.DEVNULL) as run:
        os.set_blocking(run.stdin.fileno(), False)
        unsent, end = b"", time.monotonic() + seconds
        while time.monotonic() < end:
            unsent = unsent or memoryview(script.encode())
            if select.select([], [run.stdin], [], 0.01)[1]:
                unsent = unsent[os.write(run.stdin.fileno(), unsent) :]
        run.kill()


def draw_links(rng, hubs):
    """Each hub may link to all of a group of sites, and all of a group to it."""
    links = []
    for hub, group in join(hubs, [sites("b", 500), sites("c", rng.choice([1, 30, 200]))]):
        if rng.random() < 0.6:
            links += join([hub], group)
        if rng.random() < 0.2:
            links += join(group, [hub])
    return links


create("standby", star(2045) + join(["standby"], sites("b", 2045)) + [("hub", "standby")])
cpu_seconds("run", "standby", script=flap([("hub", "standby")]) * 30)
check("standby", "hub")

for seed in range(12):
    rng, db = random.Random(seed), f"drawn-{seed}"
    links = star(500) + draw_links(rng, sites("hub", rng.choice([1, 2])))
    flapping = [("hub", "hub0")] + rng.sample(links, rng.choice([0, 0, 1, 100]))
    create(db, links + flapping)
    repeat_and_kill(db, flap(flapping), seconds=0.5)
    check(db, "hub")

# Finding the sources that reach the change follows every link.
create("upstream", join(sites("a", 700), sites("b", 700)) + join(sites("b", 700), ["x"]))
cpu_seconds("run", "upstream", script="add x x\ncommit\nremove x x\ncommit\n" * 170)
check("upstream", "x")

# Only one source's pairs are repaired, but all of them are.
create("one-source", star(2045) + [("atm", "b0")])
moves = "remove atm b0\nadd atm b1\ncommit\nremove atm b1\nadd atm b0\ncommit\n"
cpu_seconds("run", "one-source", script=moves * 900)
check("one-source", "atm")

# These commits cost little but their reading.
create("long-names", [("a", "b")])
cpu_seconds("run", "long-names", script=f"rename a {'x' * 100_000}\nrename a y\n" * 900)
check("long-names", "a")

# The pairs stay as they were, but the snapshot's would be checked against all of the old links.
mesh = [(start, end) for start, end in join(sites("b", 300), sites("b", 300)) if start != end]
others = join(sites("c", 1000), ["dc"]) + join(["dc"], sites("d", 1000))
create("thinned", star(300) + mesh + join(sites("atm", 2500), ["hub"]) + others)
cpu_seconds("run", "thinned", script=commit("remove", mesh))
check("thinned", "hub")

# No commit gets to the end of its report.
create("unread", join(sites("b", 500), ["hub"]) + [("hub", "dc")] + join(["dc"], sites("s", 500)))
for verb in ["remove", "add"] * 20:
    with subprocess.Popen([PROGRAM, verb, "unread", "hub", "dc"], stdout=subprocess.PIPE) as writer:
        assert writer.stdout.readline()
        writer.kill()
check("unread", "hub")
