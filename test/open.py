#!/usr/bin/env python3
"""Whatever commits came before, a database opens almost as fast as it does after a `rebuild`."""
import os
import resource
import subprocess

PROGRAM = os.environ["PROGRAM"]


def cpu_seconds(*arguments, script=None):
    before = sum(resource.getrusage(resource.RUSAGE_CHILDREN)[:2])
    subprocess.run(
        [PROGRAM, *arguments], input=script, text=True, check=True, stdout=subprocess.DEVNULL
    )
    return sum(resource.getrusage(resource.RUSAGE_CHILDREN)[:2]) - before


def create(db, links):
    cpu_seconds("init", db)
    cpu_seconds("run", db, script=commit("add", links))


def commit(verb, links):
    return "".join(f"{verb} {start} {end}\n" for start, end in links) + "commit\n"


def flap(links):
    return commit("remove", links) + commit("add", links)


def sites(prefix, count):
    return [f"{prefix}{i}" for i in range(count)]


def join(starts, ends):
    return [(start, end) for start in starts for end in ends]


def star(count):
    return join(sites("b", count), ["hub"]) + join(["hub"], sites("b", count))


def check(db, source):
    """`status` loads every pair, and `from` only one source's."""
    commands = [("status", db), ("from", db, source)]
    before = [min(cpu_seconds(*command) for _ in range(2)) for command in commands]
    cpu_seconds("rebuild", db)
    for command, spent in zip(commands, before):
        limit = 6 * cpu_seconds(*command) + 0.1
        assert spent < limit, f"{command} took {spent:.2f} s, and may take {limit:.2f} s"


create("standby", star(2045) + join(["standby"], sites("b", 2045)) + [("hub", "standby")])
cpu_seconds("run", "standby", script=flap([("hub", "standby")]) * 30)
check("standby", "hub")
