#!/usr/bin/env python3
"""Runs the built server with real sockets, files and randomness, at its largest sizes.

It's started in an empty folder, with the program's path in PROGRAM and a free port in PORT.
"""
import time
from concurrent.futures import ThreadPoolExecutor

from served import add_analyst, ask, break_down, call, new_server

BATCH = 10_000
BATCHES = 100
COLUMNS = [
    {"type": "integer", "name": "age", "min": 0, "max": 99},
    {"type": "category", "name": "ward", "values": [f"w{n}" for n in range(20)]},
    {"type": "integer", "name": "serial", "min": -10**15, "max": 10**15},
]


def try_widest_table(owner):
    labels = [f"{n:03}" for n in range(1_000)]
    columns = [{"type": "category", "name": f"c{n}", "values": labels} for n in range(99)]
    row = {column["name"]: "999" for column in columns} | {"n": 0}
    columns.append({"type": "integer", "name": "n", "min": -10**15, "max": 10**15})
    call(owner, "PUT", "/table", {"columns": columns, "epsilon": 1})
    ids = [f"p{n}" for n in range(3_300)]  # This is close to the 4 MB that a batch may have.
    call(owner, "POST", "/rows", {"put": {id: row for id in ids}})

    key = add_analyst(owner, "wide", 1)
    longest = "n in (" + ", ".join(str(2 * n) for n in range(1_425)) + ")"
    assert len(longest) == 8_000
    first = ask(key, longest)
    assert len(first["key"]) == 8_000 and abs(first["count"] - len(ids)) < 40
    assert ask(key, first["key"]) == first | {"repeated": True, "charged": 0}
    ask(key, longest + " ", 400)
    try_longest_keys(owner, longest, len(ids))
    call(owner, "POST", "/rows", {"remove": ids})


def try_longest_keys(owner, longest, rows):
    key = add_analyst(owner, "verbose", 1)
    overlap = break_down(key, {"by": [{"groups": [longest, longest]}]}, 400)
    assert overlap["error"] == "overlapping_groups" and overlap["message"].count(longest) == 2
    too_long = break_down(key, {"predicate": longest, "by": [{"column": "c0"}]}, 400)
    assert too_long["error"] == "bad_breakdown"

    # Each cell has 500 bytes of keys, so this is at the limits for both cells and bytes.
    predicate = "n in (" + ", ".join(map(str, [0, 100, 102, *range(1_000, 1_144, 2)])) + ")"
    by = [{"column": "c0"}, {"groups": ["c1 = '000'", "c1 = '999'"]}]
    cells = break_down(key, {"predicate": predicate, "by": by})["cells"]
    assert sum(len(cell["key"] + "".join(cell["groups"])) for cell in cells) == 1_000_000
    assert len(cells) == 2_000 and abs(cells[-1]["count"] - rows) < 40

    # Only the last cell has any rows, but the omitted ones' keys still count toward the limit.
    reply = break_down(key, {"predicate": predicate, "by": by, "min_size": 100})
    assert reply["cells"] == [cells[-1] | {"repeated": True}] and reply["omitted"] == 1_999
    longer = {"predicate": predicate.replace("102", "1144"), "by": by, "min_size": 100}
    assert "1,000,000 bytes" in break_down(key, longer, 400)["message"]


def try_longest_labels(owner):
    """Three conditions that would each take 66,000 bytes to spell out."""
    labels = [f"{n:03}{n % 2}" + '"' * 60 for n in range(1_000)]
    names = [f"c{n}".ljust(64, "_") for n in range(3)]
    columns = [{"type": "category", "name": name, "values": labels} for name in names]
    call(owner, "PUT", "/table", {"columns": columns + COLUMNS[:1], "epsilon": 1})
    key = add_analyst(owner, "wordy", 2)
    conditions = [f"{name} like '___0%'" for name in names]
    first = ask(key, " and ".join(conditions))
    assert ask(key, first["key"]) == first | {"repeated": True, "charged": 0}
    by = [{"groups": conditions[2:]}, {"column": "age", "cuts": list(range(1, 90))}]
    assert len(break_down(key, {"predicate": " and ".join(conditions[:2]), "by": by})["cells"]) == 90


def load_patients(owner):
    call(owner, "PUT", "/table", {"columns": COLUMNS, "epsilon": 0.01})
    for batch in range(BATCHES):
        rows = {
            f"p{batch}-{n}": {"age": n % 100, "ward": f"w{n // 100 % 20}", "serial": batch * BATCH + n}
            for n in range(BATCH)
        }
        call(owner, "POST", "/rows", {"put": rows})


def race(keys):
    """Has each analyst ask ten questions at once, and returns the one count that each question got."""
    asked = [(key, age) for age in range(10) for key in keys]
    with ThreadPoolExecutor(16) as pool:
        replies = list(pool.map(lambda pair: ask(pair[0], f"age = {pair[1]}"), asked))
    assert sum(not reply["repeated"] for reply in replies) == 10
    counts = {reply["key"]: reply["count"] for reply in replies}
    assert all(reply["count"] == counts[reply["key"]] for reply in replies)

    # At this epsilon, the odds of noise over 3,000 are e^-30, and of none in ten draws are less.
    noise = [count - BATCH * BATCHES // 100 for count in counts.values()]
    assert any(noise) and max(map(abs, noise)) < 3_000, noise
    return counts


def ask_many_at_once(owner):
    """An analyst's questions take turns, which mustn't turn away a script that sends many together."""
    key = add_analyst(owner, "busy", 0.3)
    with ThreadPoolExecutor(30) as pool:
        replies = list(pool.map(lambda age: ask(key, f"age != {age}"), range(30)))
    assert sorted(round(reply["remaining"] * 100) for reply in replies) == list(range(30))


def assert_500_rows_each(cells):
    """At an epsilon of 10, one cell in 11,000 has any noise."""
    assert len(cells) == 2_000 and sum(abs(cell["count"] - 500) for cell in cells) < 10


def try_largest_breakdowns(owner):
    call(owner, "PUT", "/table", {"columns": COLUMNS, "epsilon": 10})
    key = add_analyst(owner, "publisher", 30)
    began = time.monotonic()
    reply = break_down(key, {"by": [{"column": "age"}, {"column": "ward"}]})
    assert break_down(key, {"by": [{"column": "serial"}]}, 400)["error"] == "bad_breakdown"
    assert time.monotonic() - began < 5
    assert (reply["charged"], reply["remaining"]) == (10, 20)
    assert_500_rows_each(reply["cells"])

    cuts = list(range(500, BATCH * BATCHES, 500))
    assert_500_rows_each(break_down(key, {"by": [{"column": "serial", "cuts": cuts}]})["cells"])

    # The largest body has 122 predicates of 8,000 bytes, with each byte escaped.
    def escaped(predicate):
        return '"' + "".join(f"\\u{ord(char):04x}" for char in predicate.ljust(8_000)) + '"'

    lists = [[f"age = {n}" for n in range(100)], [f"ward = 'w{n}'" for n in range(20)], ["true"]]
    by = ",".join('{"groups":[' + ",".join(map(escaped, groups)) + "]}" for groups in lists)
    reply = break_down(key, f'{{"predicate":{escaped("serial >= 0")},"by":[{by}]}}')
    assert reply["remaining"] == 0
    assert_500_rows_each(reply["cells"])

    # A min_size may fill the body too.
    with_min_size = '{"by":[{"column":"age"},{"column":"ward"}],"min_size":%s}'
    reply = break_down(key, with_min_size % ("400." + "0" * 5_999_000))
    assert_500_rows_each(reply["cells"])
    assert reply["omitted"] == 0
    assert break_down(key, with_min_size % ("9" * 5_999_000), 400)["error"] == "bad_breakdown"


with new_server() as (_, owner):
    try_widest_table(owner)
    try_longest_labels(owner)
    load_patients(owner)
    keys = [add_analyst(owner, f"analyst{n}", 1) for n in range(4)]
    counts = race(keys)

# That server was killed. This one has its data, and the owner's session from before.
with new_server() as (server, _):
    penniless = add_analyst(owner, "penniless", 0)
    assert {key: ask(penniless, key)["count"] for key in counts} == counts
    assert sum(round(call(key, "GET", "/budget")["spent"] * 100) for key in keys) == 10
    ask_many_at_once(owner)
    try_largest_breakdowns(owner)

    server.terminate()
    assert server.wait(timeout=30) == 0, "the server didn't stop cleanly"
