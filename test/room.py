#!/usr/bin/env python3
"""Has analysts store all that they can on a server of 128 MB."""
from served import OWNER, add_analyst, ask, break_down, call, load_wide_table, send, start

MEMORY = "128M"


def long_breakdown(number):
    conditions = [f"c{n} <= 8" for n in range(3, 30)]
    conditions += [f"c{30 + at} = {digit}" for at, digit in enumerate(f"{number:04}")]
    by = [{"column": "c1"}, {"column": "c2"}, {"column": "n", "cuts": list(range(1, 20))}]
    return {"predicate": " and ".join(conditions), "by": by}


def long_predicate(number):
    first = 1_000_000 + 1_000 * number
    return {"predicate": " and ".join(f"n != {first + 2 * at}" for at in range(450))}


def spent(key):
    return round(call(key, "GET", "/budget")["spent"] * 1_000)


def store_until_refused(key, path, bodies):
    """Returns the body that was refused, which has to be with a free 507."""
    before = spent(key)
    for paid, body in enumerate(bodies):
        status, reply = send(key, "POST", path, body)
        if status != 200:
            assert status == 507 and spent(key) == before + paid, (status, reply)
            return body
    raise AssertionError("nothing was refused")


def assert_repeated(key, body, first):
    again = break_down(key, body)
    assert again["charged"] == 0
    assert again["cells"] == [cell | {"repeated": True} for cell in first["cells"]]


server = start(STET_MEMORY=MEMORY)
try:
    # This is case 3 of the ticket for five faults.
    owner = call(None, "POST", "/login", OWNER)["token"]
    load_wide_table(owner, 2_000, lambda n: n < 637)
    ann, bo = add_analyst(owner, "ann", 50), add_analyst(owner, "bo", 1)
    first = break_down(ann, long_breakdown(0))
    assert len(first["cells"]) == 2_000
    too_many = store_until_refused(ann, "/breakdowns", map(long_breakdown, range(1, 1_000)))
    too_long = store_until_refused(ann, "/counts", map(long_predicate, range(10_000)))
    for key in [ann, bo]:
        assert_repeated(key, long_breakdown(0), first)
    sick = ask(bo, "sick")
    assert sick["charged"] == 0.001

    server.kill()
    server.wait()
    server = start(STET_MEMORY=MEMORY)
    for key in [ann, bo]:
        assert_repeated(key, long_breakdown(0), first)
        assert ask(key, "sick").items() >= {"count": sick["count"], "charged": 0}.items()
    break_down(ann, too_many, 507)
    ask(ann, too_long["predicate"], 507)
finally:
    server.kill()
