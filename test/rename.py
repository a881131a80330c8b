#!/usr/bin/env python3
"""Renaming a hub among 2,047 sites raises no alarm and changes only names. A rename takes no longer
for a site that has many pairs, or many earlier names."""
from helpers import cpu_seconds, reach

HUBS, BRANCHES, RENAMES = 20, 2026, 200_000
NO_CHANGE = "links +0 -0, pairs +0 -0, pairs doubted 0, sources rebuilt 0"


def network(hub):
    """Every site reaches every other, and `hub` has about 100 branches, each with a rule."""
    hubs = [hub] + [f"hub{i}" for i in range(1, HUBS)]
    links = [(name, "dc") for name in hubs] + [(f"b{i}", hubs[i % HUBS]) for i in range(BRANCHES)]
    rules = "".join(f"require {a} {b}\n" for a, b in links if b == hub)
    return "".join(f"add {a} {b}\nadd {b} {a}\n" for a, b in links) + rules + "commit\n"


reach("init", "db")
first = reach("run", "db", script=network("hub0"))
assert reach("rename", "db", "hub0", "access") == f"renamed hub0 access\ncommit 2: {NO_CHANGE}\n"
assert reach("report", "db", "1") == first[: first.index(", pairs doubted")] + "\n"
assert reach("run", "db", script=network("hub0")) == "nothing to commit\n"

# It now answers as if the hub had always had that name.
reach("init", "twin")
reach("run", "twin", script=network("access"))
for question in ["pairs", "links", "rules"]:
    assert reach(question, "db") == reach(question, "twin"), question
assert reach("status", "db") == f"commit 2: sites 2047, links 4092, pairs {2047 * 2046}\n"

# A rehearsal has no syncs to hide a slow rename behind.
reach("init", "tiny")
reach("add", "tiny", "hub0", "dc")
back_and_forth = "rename hub0 x\nrename hub0 y\n" * (RENAMES // 2)
all_new = "".join(f"rename hub0 name{i}\n" for i in range(RENAMES))
limit = 2 * (cpu_seconds("try", "tiny", script=back_and_forth) + cpu_seconds("status", "db")) + 1
spent = cpu_seconds("try", "db", script=all_new)
assert spent < limit, f"the renames took {spent:.1f} s, and may take {limit:.1f} s"
