#!/usr/bin/env python3
"""Commits to a large database while people keep asking it questions."""
import threading
from concurrent.futures import ThreadPoolExecutor

from helpers import reach

READERS = 16
TIMEOUT = 45


def keep_asking():
    assert reach("route", "db", "s1", "t0", timeout=TIMEOUT) == "s1 -> t0\n"
    all_asking.wait(timeout=TIMEOUT)
    while not done.is_set():
        assert reach("route", "db", "s1", "t0", timeout=TIMEOUT) == "s1 -> t0\n"


reach("init", "db", timeout=TIMEOUT)
links = "".join(f"add s{i} t{i // 4}\n" for i in range(200_000))
reach("run", "db", script=links + "commit\n", timeout=TIMEOUT)

all_asking, done = threading.Barrier(READERS + 1), threading.Event()
with ThreadPoolExecutor(READERS) as pool:
    readers = [pool.submit(keep_asking) for _ in range(READERS)]
    try:
        all_asking.wait(timeout=TIMEOUT)
        report = reach("remove", "db", "s0", "t0", timeout=TIMEOUT)
        assert report.startswith("lost s0 t0\ncommit 2:")
    finally:
        done.set()

for reader in readers:
    reader.result()
