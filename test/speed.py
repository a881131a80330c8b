#!/usr/bin/env python3
"""Whatever the network's shape, removing a link takes no longer than a few fresh traversals do,
and neither does loading the database afterward."""
from itertools import product

from helpers import cpu_seconds


def network(sources, doubted, outsiders, kept):
    """The sources reach the doubted sites by the link from a to b, and the kept ones without it.
    The outsiders have links of their own to the doubted sites."""
    yield "a", "b"
    yield from ((f"s{i}", "a") for i in range(sources))
    yield from (("a", f"k{i}") for i in range(kept))
    yield from (("b", f"d{i}") for i in range(doubted))
    yield from ((f"o{i}", f"d{j}") for i, j in product(range(outsiders), range(doubted)))


def check(db, shape, flaps=0):
    """Before the last removal, the link goes down and up again `flaps` times."""
    cpu_seconds("init", db)
    links = "".join(f"add {start} {end}\n" for start, end in network(*shape))
    cpu_seconds("run", db, script=links + "commit\n")
    limit = 5 * cpu_seconds("rebuild", db) + 1
    cpu_seconds("run", db, script="remove a b\ncommit\nadd a b\ncommit\n" * flaps)
    for command in [("remove", db, "a", "b"), ("status", db)]:
        spent = cpu_seconds(*command)
        assert spent < limit, f"{command} took {spent:.1f} s, and may take {limit:.1f} s"


check("many-sources", (100_000, 1, 0, 4))
check("many-doubted", (1, 100_000, 1, 110_000))
check("many-outsiders", (1, 1, 100_000, 4))
check("sources-and-doubted", (1_000, 1_000, 0, 1_100))
check("sources-and-outsiders", (60_000, 1, 60_000, 4))
check("all-three", (10_000, 20, 10_000, 30))
check("flapping", (2_000, 1, 2_000, 2_000), flaps=200)
