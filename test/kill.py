#!/usr/bin/env python3
"""Kills the built program among its commits and snapshots, and compares what it reports and
what it recovers with a traversal of the links that it should have."""
import os
import random
import subprocess

from helpers import PROGRAM, reach

SITES = 80


def traverse(links):
    successors = {}
    for start, end in links:
        successors.setdefault(start, []).append(end)
    pairs = []
    for source in successors:
        seen, pending = {source}, [source]
        while pending:
            for site in set(successors.get(pending.pop(), [])) - seen:
                seen.add(site)
                pending.append(site)
        pairs += [f"s{source} s{site}" for site in seen - {source}]
    return sorted(pairs)


def difference(links_before, links_after):
    before, after = set(traverse(links_before)), set(traverse(links_after))
    gained = [f"gained {pair}\n" for pair in sorted(after - before)]
    return gained + [f"lost {pair}\n" for pair in sorted(before - after)]


def check_report(history, number):
    *lines, last = reach("report", "db", str(number)).splitlines()
    assert [f"{line}\n" for line in lines] == difference(history[number - 1], history[number]), number
    assert last.startswith(f"commit {number}: "), number


def write_script(rng, history):
    """Adds the links after each of the script's commits to `history`."""
    with open("script", "w") as script:
        for _ in range(200):
            links = history[-1]
            if rng.randrange(3 * SITES) < len(links):
                verb, link = "remove", rng.choice(sorted(links))
            else:
                verb, link = "add", (rng.randrange(SITES), rng.randrange(SITES))
                if link in links:
                    continue
            history.append(links ^ {link})
            script.write(f"{verb} s{link[0]} s{link[1]}\ncommit\n")


rng = random.Random(1)
history = [frozenset()]
reach("init", "db")
for _ in range(20):
    kill_after = len(history) + rng.randrange(60)
    write_script(rng, history)
    with subprocess.Popen([PROGRAM, "run", "db", "script"], stdout=subprocess.PIPE, text=True) as run:
        reported, reports, lines = 0, {}, []
        for line in run.stdout:
            if line.startswith("commit ") and line.endswith("\n"):
                reported = int(line.split()[1].rstrip(":"))
                reports[reported], lines = lines, []
                if reported == kill_after:
                    run.kill()
            else:
                lines.append(line)

    for number, lines in reports.items():
        assert lines == difference(history[number - 1], history[number]), number

    recovered = int(reach("status", "db").split()[1].rstrip(":"))
    assert kill_after <= reported <= recovered <= reported + 1, (kill_after, reported, recovered)
    del history[recovered + 1 :]
    assert reach("links", "db").splitlines() == sorted(f"s{start} s{end}" for start, end in history[-1])
    assert reach("pairs", "db").splitlines() == traverse(history[-1])
    check_report(history, recovered)
    assert reach("report", "db", str(recovered + 1), code=2) == ""

assert os.path.exists("db/snapshot")
for number in range(1, len(history))[-1000:]:
    check_report(history, number)
