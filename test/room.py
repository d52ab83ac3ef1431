#!/usr/bin/env python3
"""Has analysts store all that they can on a server of 128 MB."""
import itertools

from served import add_analyst, ask, break_down, call, load_wide_table, new_server, padded_predicate, send

MEMORY = "128M"


def long_breakdown(number):
    conditions = [f"c{n} <= 8" for n in range(3, 30)]
    conditions += [f"c{30 + at} = {digit}" for at, digit in enumerate(f"{number:04}")]
    by = [{"column": "c1"}, {"column": "c2"}, {"column": "n", "cuts": list(range(1, 20))}]
    return {"predicate": " and ".join(conditions), "by": by}


def long_predicate(number):
    first = 1_000_000 + 1_000 * number
    return {"predicate": " and ".join(f"n != {first + 2 * at}" for at in range(450))}


def spent(key):
    return round(call(key, "GET", "/budget")["spent"] * 1_000)


def store_until_refused(key, path, bodies):
    """Returns the body that was refused, which has to be with a free 507."""
    before = spent(key)
    for paid, body in enumerate(bodies):
        status, reply = send(key, "POST", path, body)
        if status != 200:
            assert status == 507 and spent(key) == before + paid, (status, reply)
            return body
    raise AssertionError("nothing was refused")


def assert_repeated(key, body, first):
    again = break_down(key, body)
    assert again["charged"] == 0
    assert again["cells"] == [cell | {"repeated": True} for cell in first["cells"]]


def costly_breakdowns():
    """Those that take the most memory to answer, with each kind of axis."""
    bands = {"column": "n", "cuts": list(range(1, 2_000))}
    narrow = " and ".join(f"c{n} <= 8" for n in range(98))
    lists = [[f"n = {at}" for at in range(100)], [f"c0 = {at}" for at in range(10)], ["sick", "not sick"]]
    return [
        long_breakdown(9_999),
        {"predicate": " and ".join(f"c{n} <= 7" for n in range(32)), "by": [bands]},
        {"predicate": "c97 = 0", "by": [{"groups": groups} for groups in lists]},
        {"by": [{"groups": [f"n = {at} and {narrow}" for at in range(100)]}]},
        {"predicate": long_predicate(0)["predicate"], "by": [{"column": "c0"}, {"column": "c1"}]},
    ]


def fill_memory(owner):
    """Adds analysts, who each store all that they can, until there's no room for one more's question."""
    numbers = itertools.count(10_000)
    for crowd in itertools.count():
        key = add_analyst(owner, f"crowd{crowd}", 50)
        store_until_refused(key, "/counts", (padded_predicate(next(numbers)) for _ in range(50_000)))
        if spent(key) == 0:
            return key


# Ann uses up her room, which takes nothing from Bo.
with new_server(STET_MEMORY=MEMORY) as (_, owner):
    load_wide_table(owner, 2_000, lambda n: n < 637)
    ann, bo = add_analyst(owner, "ann", 50), add_analyst(owner, "bo", 1)
    first = break_down(ann, long_breakdown(0))
    assert len(first["cells"]) == 2_000
    too_many = store_until_refused(ann, "/breakdowns", map(long_breakdown, range(1, 1_000)))
    too_long = store_until_refused(ann, "/counts", map(long_predicate, range(10_000)))
    for key in [ann, bo]:
        assert_repeated(key, long_breakdown(0), first)
    sick = ask(bo, "sick")
    assert sick["charged"] == 0.001

# That server was killed, and this one has its data.
with new_server(STET_MEMORY=MEMORY):
    for key in [ann, bo]:
        assert_repeated(key, long_breakdown(0), first)
        assert ask(key, "sick").items() >= {"count": sick["count"], "charged": 0}.items()
    break_down(ann, too_many, 507)
    ask(ann, too_long["predicate"], 507)

    # However much the others store, Bo keeps every answer that he has paid for.
    paid = [(body, break_down(bo, body)) for body in costly_breakdowns()]
    latest = fill_memory(owner)
    store_until_refused(latest, "/breakdowns", map(long_breakdown, range(5_000, 5_100)))
    for body, reply in paid:
        assert_repeated(bo, body, reply)
    assert ask(bo, "sick")["count"] == sick["count"]
