#!/usr/bin/env python3
"""Commits to a large database while people keep asking it questions."""
import os
import subprocess
import threading
from concurrent.futures import ThreadPoolExecutor

PROGRAM = os.environ["PROGRAM"]
READERS = 16


def reach(*arguments, script=None):
    return subprocess.check_output([PROGRAM, *arguments], input=script, text=True, timeout=45)


def keep_asking():
    assert reach("route", "db", "s1", "t0") == "s1 -> t0\n"
    all_asking.wait(timeout=45)
    while not done.is_set():
        assert reach("route", "db", "s1", "t0") == "s1 -> t0\n"


reach("init", "db")
reach("run", "db", script="".join(f"add s{i} t{i // 4}\n" for i in range(200_000)) + "commit\n")

all_asking, done = threading.Barrier(READERS + 1), threading.Event()
with ThreadPoolExecutor(READERS) as pool:
    readers = [pool.submit(keep_asking) for _ in range(READERS)]
    try:
        all_asking.wait(timeout=45)
        assert reach("remove", "db", "s0", "t0").startswith("lost s0 t0\ncommit 2:")
    finally:
        done.set()

for reader in readers:
    reader.result()
