#!/usr/bin/env python3
"""Has many analysts ask at once, on a million rows of 100 columns. The gate doesn't run this.

Run it in an empty folder, with the built program's path in PROGRAM and a free port in PORT.
"""
import sys
import time
from concurrent.futures import ThreadPoolExecutor
from pathlib import Path

sys.path.append(str(Path(__file__).resolve().parent.parent / "test"))
from served import add_analyst, load_wide_table, new_server, send


def send_together(keys, path, bodies):
    """Each analyst sends one of the bodies, and has to be answered for one epsilon."""
    began = time.monotonic()
    with ThreadPoolExecutor(len(bodies)) as pool:
        replies = list(pool.map(lambda key, body: send(key, "POST", path, body), keys, bodies))
    refused = [(status, reply) for status, reply in replies if status != 200]
    assert not refused, (len(refused), refused[0])
    assert all(reply["charged"] == 0.001 for _, reply in replies)
    print(f"{len(bodies)} to {path}: {time.monotonic() - began:.1f} s")


with new_server() as (_, owner):
    load_wide_table(owner, 1_000_000, lambda n: True)
    keys = [add_analyst(owner, f"analyst{n}", 1) for n in range(40)]

    # Nearly every row passes the first two sets of questions, and none passes the third.
    for sick, bounds in [("sick", range(12)), ("sick", range(100, 140)), ("not sick", range(100, 140))]:
        send_together(keys, "/counts", [{"predicate": f"{sick} and n > {bound}"} for bound in bounds])

    by = [{"column": "c0"}, {"groups": [f"n = {at}" for at in range(100)]}]
    send_together(keys, "/breakdowns", [{"predicate": f"c{1 + at} = 0", "by": by} for at in range(40)])
