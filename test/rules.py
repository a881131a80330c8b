#!/usr/bin/env python3
"""With 10,000 rules among 2,042 sites, an outage is judged rightly, the folder doesn't grow with
the verdicts, and commits and questions take about as long as they do with no rules."""
import os
import random
import shutil

from helpers import cpu_seconds, reach

HUBS, BRANCHES, RULES = 40, 2000, 10_000


def verdict(output):
    return [line for line in output.splitlines() if line.startswith(("broken ", "cleared "))]


def folder_size(db):
    return sum(entry.stat().st_size for entry in os.scandir(db))


# Every branch reaches every other, and none reaches the vault.
links = [(f"hub{i}", "dc") for i in range(HUBS)]
links += [(f"b{i}", f"hub{i % HUBS}") for i in range(BRANCHES)]
network = "".join(f"add {a} {b}\nadd {b} {a}\n" for a, b in links) + "add vault dc\ncommit\n"
reach("init", "plain")
reach("run", "plain", script=network)
shutil.copytree("plain", "guarded")

rng = random.Random(1)
rules = {(f"b{i}", "vault"): "forbid" for i in range(BRANCHES)}
while len(rules) < RULES:
    rules[tuple(f"b{i}" for i in rng.sample(range(BRANCHES), 2))] = "require"
listed = [f"{kind} {a} {b}" for (a, b), kind in sorted(rules.items())]
reach("run", "guarded", script="\n".join(listed) + "\ncommit\n")
assert reach("report", "guarded") == "commit 2: links +0 -0, pairs +0 -0, rules +10000 -0\n"
assert reach("rules", "guarded").splitlines() == listed

# Without the link from dc to hub7, no other branch reaches those of that hub.
behind = {f"b{i}" for i in range(7, BRANCHES, HUBS)}
cut = [f"require {a} {b}" for a, b in sorted(rules) if b in behind and a not in behind]
assert len(cut) > 100
refusal = reach("remove", "guarded", "dc", "hub7", code=5)
assert refusal.splitlines() == [f"would break {rule}" for rule in cut]
outage = reach("remove", "guarded", "dc", "hub7", "--force")
assert verdict(outage) == [f"broken {rule}" for rule in cut]
assert reach("rules", "guarded", code=1).count(" broken\n") == len(cut)
assert verdict(reach("add", "guarded", "dc", "hub7")) == [f"cleared {rule}" for rule in cut]

# Each of these commits breaks or clears 2,000 rules.
reach("checkpoint", "guarded")
size = folder_size("guarded")
leaks = "add dc vault\ncommit force\nremove dc vault\ncommit\n" * 50
assert len(verdict(reach("run", "guarded", script=leaks))) == 100 * BRANCHES
reach("rebuild", "guarded")
assert folder_size("guarded") < size + 100 * 100
assert verdict(reach("report", "guarded", "3")) == verdict(outage)

# A rehearsal has no syncs to hide a slow commit behind.
for command, script in [
    ("try", "add vault b0\ncommit\nremove vault b0\ncommit\n" * 20_000),
    ("try", "remove dc hub7\ncommit force\nadd dc hub7\ncommit\n" * 10),
    ("run", "route b0 b1\n" * 20_000),
]:
    plain, guarded = (cpu_seconds(command, db, script=script) for db in ["plain", "guarded"])
    assert guarded < 1.5 * plain + 0.5, f"{script[:30]!r} took {guarded:.1f} s, not {plain:.1f} s"
