#!/usr/bin/env python3
"""Checks that the time of a request doesn't depend on which rows match."""
import itertools
import json
import random
import resource
import statistics
import time
from subprocess import DEVNULL
from tempfile import TemporaryDirectory

from served import add_analyst, call, connect, load_wide_table, new_server, padded_predicate, send

# More rounds average out other work on the machine, but not a real difference.
TRIES = 8

unused = itertools.count(1_000_001)


def time_rounds(key, bodies, status, rounds):
    """Sends the bodies by turns, each time as a new question that the same rows pass. Returns each round's times."""
    headers = {"content-type": "application/json", "authorization": f"Bearer {key}"}
    connection = connect()

    def time_of(body):
        text = json.dumps(body | {"predicate": f"{body['predicate']} and n != {next(unused)}"})
        began = time.perf_counter()
        connection.request("POST", "/breakdowns" if "by" in body else "/counts", text, headers)
        response = connection.getresponse()
        reply = response.read()
        took = time.perf_counter() - began
        assert response.status == status, (response.status, reply)
        return took

    time_of(bodies[0])  # The first request is slower, whatever it asks.
    times = [[time_of(body) for body in bodies] for _ in range(rounds)]
    connection.close()
    return times


def are_even(*tables):
    """True if the bodies' times are within 5%. Each argument has the rounds that were timed on one table.

    Times are compared within each round, so that other work on the machine affects them alike.
    """
    ratios = [
        statistics.geometric_mean(statistics.median(turn[at] / turn[0] for turn in times) for times in tables)
        for at in range(len(tables[0][0]))
    ]
    print(f"{statistics.median(turn[0] for turn in tables[0]) * 1e3:7.2f} ms", *(f"{r:.3f}" for r in ratios))
    return max(ratios) < 1.05 * min(ratios)


def assert_refusals_even(key, rounds):
    """A free 507 takes as long when every row passes as when none does."""
    before = call(key, "GET", "/budget")
    for more in [{}, {"by": [{"column": "sick"}]}]:
        bodies, times = [{"predicate": f"c0 = {value}"} | more for value in [0, 1]], []
        for _ in range(TRIES):
            times += time_rounds(key, bodies, 507, rounds)
            if are_even(times):
                break
        else:
            raise AssertionError(bodies[0])
    assert call(key, "GET", "/budget") == before


def try_without_room():
    with new_server(log=DEVNULL, DATA="room") as (_, owner):
        load_wide_table(owner, 2_000, lambda n: n < 637)
        ann = add_analyst(owner, "ann", 50)
        for number in itertools.count():
            if send(ann, "POST", "/counts", padded_predicate(number))[0] != 200:
                break
        assert_refusals_even(ann, rounds=6_000)


def try_full_disk():
    """The store pauses for 100 ms at each refusal, so this has few rounds, and enough rows to show beside that."""
    with new_server(log=DEVNULL, DATA="disk") as (server, owner):
        load_wide_table(owner, 50_000, lambda n: n < 637)
        ann = add_analyst(owner, "ann", 50)
        resource.prlimit(server.pid, resource.RLIMIT_FSIZE, (1, 1))
        assert_refusals_even(ann, rounds=15)


def shapes(x):
    """Each way that a row is tested, as a request about the column `x`, whose values are 0 to 999."""
    evens = ", ".join(map(str, range(0, 400, 2)))
    bands = {"column": x, "cuts": list(range(10, 1_000, 10))}
    tenths = [f"{x} >= {low} and {x} < {low + 100}" for low in range(0, 900, 100)]
    return [
        {"predicate": f"{x} < 500"},
        {"predicate": f"{x} in ({evens})"},
        {"predicate": f"{x} < 500", "by": [{"column": "flag"}]},
        {"predicate": "true", "by": [bands]},
        {"predicate": f"{x} < 500", "by": [bands, {"column": "flag"}]},
        {"predicate": "true", "by": [{"groups": tenths}]},
        {"predicate": "true", "by": [{"groups": [f"{x} in ({evens}) and flag", f"{x} = 999"]}]},
    ]


draw = random.Random(1)

# Columns that differ only in their values.
FILLS = {
    "low": lambda: 0,
    "top": lambda: 999,
    "two": lambda: draw.choice([0, 999]),
    "all": lambda: draw.randrange(1_000),
}


def load_fills(owner, names):
    """Loads a table that begins with the columns of FILLS, in the order of `names`."""
    columns = [{"type": "integer", "name": name, "min": 0, "max": 999} for name in names]
    columns += [{"type": "boolean", "name": "flag"}, {"type": "integer", "name": "n", "min": 0, "max": 10**15}]
    call(owner, "PUT", "/table", {"columns": columns, "epsilon": 0.001})
    for first in range(0, 200_000, 10_000):
        rows = {
            f"p{n}": {name: fill() for name, fill in FILLS.items()} | {"flag": draw.random() < 0.5, "n": n}
            for n in range(first, first + 10_000)
        }
        call(owner, "POST", "/rows", {"put": rows})


def try_any_rows():
    """Any request may fail once its rows are counted, and so be free. So no count's time may depend on them.

    On some processors, a long search takes 8% less in a row's fourth column than in its first, whatever
    they hold. The columns' order is no secret, so there are four tables, and each column has each place in one.
    """
    names = list(FILLS)
    orders = [names[first:] + names[:first] for first in range(len(names))]
    uneven = [(bodies, [[] for _ in orders]) for bodies in zip(*map(shapes, names))]
    for _ in range(TRIES):
        for at, order in enumerate(orders):
            with TemporaryDirectory(dir=".") as folder, new_server(log=DEVNULL, DATA=folder) as (_, owner):
                load_fills(owner, order)
                for number, (bodies, tables) in enumerate(uneven):
                    tables[at] += time_rounds(add_analyst(owner, f"analyst{number}", 50), bodies, 200, rounds=10)
        uneven = [(bodies, tables) for bodies, tables in uneven if not are_even(*tables)]
        if not uneven:
            return
    raise AssertionError([bodies[0] for bodies, _ in uneven])


try_any_rows()
try_without_room()
try_full_disk()
