#!/usr/bin/env python3
"""Checks that the time of a request doesn't depend on which rows match."""
import itertools
import json
import random
import resource
import statistics
import time
from subprocess import DEVNULL

from served import add_analyst, call, connect, load_wide_table, new_server, padded_predicate, send

unused = itertools.count(1_000_001)


def assert_even(key, bodies, status, rounds):
    """Sends the bodies by turns, each time as a new question that the same rows pass.

    Their times have to be within 5%. They're compared within each round, so that other work on the
    machine affects them alike. More rounds average out what's left of that, but not a real difference.
    """
    headers = {"content-type": "application/json", "authorization": f"Bearer {key}"}
    connection = connect()

    def time_of(body):
        text = json.dumps(body | {"predicate": f"{body['predicate']} and n != {next(unused)}"})
        began = time.perf_counter()
        connection.request("POST", "/breakdowns" if "by" in body else "/counts", text, headers)
        response = connection.getresponse()
        reply = response.read()
        took = time.perf_counter() - began
        assert response.status == status, (response.status, reply)
        return took

    times = []
    for _ in range(8):
        times += [[time_of(body) for body in bodies] for _ in range(rounds)]
        ratios = [statistics.median(turn[at] / turn[0] for turn in times) for at in range(len(bodies))]
        if max(ratios) < 1.05 * min(ratios):
            print(f"{statistics.median(turn[0] for turn in times) * 1e3:7.2f} ms", *(f"{r:.3f}" for r in ratios))
            return connection.close()
    raise AssertionError((ratios, bodies[0]))


def assert_refusals_even(key, rounds):
    """A free 507 takes as long when every row passes as when none does."""
    before = call(key, "GET", "/budget")
    for more in [{}, {"by": [{"column": "sick"}]}]:
        assert_even(key, [{"predicate": f"c0 = {value}"} | more for value in [0, 1]], 507, rounds)
    assert call(key, "GET", "/budget") == before


def try_without_room():
    with new_server(log=DEVNULL, DATA="room") as (_, owner):
        load_wide_table(owner, 2_000, lambda n: n < 637)
        ann = add_analyst(owner, "ann", 50)
        for number in itertools.count():
            if send(ann, "POST", "/counts", padded_predicate(number))[0] != 200:
                break
        assert_refusals_even(ann, rounds=6_000)


def try_full_disk():
    """The store pauses for 100 ms at each refusal, so this has few rounds, and enough rows to show beside that."""
    with new_server(log=DEVNULL, DATA="disk") as (server, owner):
        load_wide_table(owner, 50_000, lambda n: n < 637)
        ann = add_analyst(owner, "ann", 50)
        resource.prlimit(server.pid, resource.RLIMIT_FSIZE, (1, 1))
        assert_refusals_even(ann, rounds=15)


def shapes(x):
    """Each way that a row is tested, as a request about the column `x`, whose values are 0 to 999."""
    evens = ", ".join(map(str, range(0, 400, 2)))
    bands = {"column": x, "cuts": list(range(10, 1_000, 10))}
    tenths = [f"{x} >= {low} and {x} < {low + 100}" for low in range(0, 900, 100)]
    return [
        {"predicate": f"{x} < 500"},
        {"predicate": f"{x} in ({evens})"},
        {"predicate": f"{x} < 500", "by": [{"column": "flag"}]},
        {"predicate": "true", "by": [bands]},
        {"predicate": f"{x} < 500", "by": [bands, {"column": "flag"}]},
        {"predicate": "true", "by": [{"groups": tenths}]},
        {"predicate": "true", "by": [{"groups": [f"{x} in ({evens}) and flag", f"{x} = 999"]}]},
    ]


def try_any_rows():
    """Any request may fail once its rows are counted, and so be free. So no count's time may depend on them."""
    draw = random.Random(1)
    fills = {
        "low": lambda: 0,
        "top": lambda: 999,
        "two": lambda: draw.choice([0, 999]),
        "all": lambda: draw.randrange(1_000),
    }
    columns = [{"type": "integer", "name": name, "min": 0, "max": 999} for name in fills]
    columns += [{"type": "boolean", "name": "flag"}, {"type": "integer", "name": "n", "min": 0, "max": 10**15}]
    with new_server(log=DEVNULL, DATA="rows") as (_, owner):
        call(owner, "PUT", "/table", {"columns": columns, "epsilon": 0.001})
        for first in range(0, 200_000, 10_000):
            rows = {
                f"p{n}": {name: fill() for name, fill in fills.items()} | {"flag": draw.random() < 0.5, "n": n}
                for n in range(first, first + 10_000)
            }
            call(owner, "POST", "/rows", {"put": rows})
        for number, bodies in enumerate(zip(*map(shapes, fills))):
            assert_even(add_analyst(owner, f"analyst{number}", 50), bodies, 200, rounds=20)


try_any_rows()
try_without_room()
try_full_disk()
