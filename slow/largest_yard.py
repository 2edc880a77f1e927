#!/usr/bin/env python3
"""Fills the largest yard that the app allows through the built server, and reads it back.

This often takes over a minute, so the gate doesn't run it. Run it after `stet build`.
"""
import contextlib
import itertools
import os
import pathlib
import string
import sys
import tempfile
import time
from concurrent.futures import ThreadPoolExecutor

# These are what `stet test` gives a script in test/.
PROJECT = pathlib.Path(__file__).resolve().parent.parent
os.environ.setdefault("PROGRAM", str(PROJECT / "tmp/main"))
os.environ.setdefault("PORT", "8089")
os.environ["URL"] = f"http://127.0.0.1:{os.environ['PORT']}"
sys.path.append(str(PROJECT / "test"))
sys.dont_write_bytecode = True

from support.server import call, connect, running, send

BLOCKS, STACKS, HEIGHT = string.ascii_uppercase, 99, 8
TRUCKS, LONG_QUEUE, ORDERS = 100, 1000, 1000
MOST_SECONDS = 3  # Every open screen runs its queries again after each save.
QUERIES = [
    "board/rows", "ground/plots", "history/latest", "inspections/to_check", "lifts/stacks",
    "lines/list", "yard/stacks",
]
MOST_SECONDS_FOR_A_SCREEN = 1
SCREENS = {
    "board": ["board/rows", "trucks/waiting"],
    "trucks": ["lines/list", "trucks/waiting"],
    "orders": ["lines/list", "orders/unfinished", "orders/find", "orders/loads"],
    "order": ["lines/list", "orders/get", "orders/loads"],
    "inspect": ["inspections/to_check"],
    "yard": ["lines/list", "yard/stacks"],
    "lift": ["lifts/stacks", "trucks/waiting"],
    "history": ["history/latest"],
    "setup": ["ground/plots", "lines/list"],
}
KIND = {"line": "NOR", "size": "dry_20"}


def number_for(serial):
    digits = f"{serial:06}"
    values = [31, 30, 31, 32] + [int(digit) for digit in digits]  # The first four are T, S, T and U.
    return f"TSTU{digits}{sum(value << place for place, value in enumerate(values)) % 11 % 10}"


def fill(block):
    connection = connect()
    call(connection, "ground/add_stacks", block=block, count=STACKS, limit=HEIGHT)
    for slot in range(STACKS * HEIGHT):
        onto = {"code": f"{block}{slot // HEIGHT + 1:02}", "revision": slot % HEIGHT}
        number = number_for(ord(block) * 1000 + slot)
        call(connection, "lifts/put_on", number=number, kind=KIND, onto=onto)


def pass_all(containers):
    connection = connect()
    for placed in containers:
        seen = {"number": placed["number"], "kind": placed["kind"], "mark": placed["mark"]}
        call(connection, "inspections/mark", seen=seen, condition="ready", note="")


def timed(name, /, **arguments):
    start = time.monotonic()
    result = call(connect(), name, **arguments)
    seconds = time.monotonic() - start
    print(f"{name}: {seconds:.2f} s")
    assert seconds < MOST_SECONDS, name
    return result


def check_largest_yard():
    call(connect(), "lines/add", code="NOR", name="Norvik Line")
    with ThreadPoolExecutor(13) as drivers:
        list(drivers.map(fill, BLOCKS))

    count = len(BLOCKS) * STACKS
    stacks = [stack["containers"] for stack in timed("yard/stacks")]
    lifts = [[it["lifts"] for it in stack] for stack in stacks]
    assert lifts == [[7, 6, 5, 4, 3, 2, 1, 0]] * count
    assert timed("board/rows")[0]["tallies"][0]["unchecked"] == count * HEIGHT
    assert len(timed("inspections/to_check")) == count * HEIGHT
    check_busy_gate(stacks)
    check_long_queue()
    check_correction_and_release()
    check_orders()


def check_busy_gate(stacks):
    """Each stack's lowest container is passed, and so is the one that arrived last in Z99."""
    ready = [stack[0] for stack in stacks] + [stacks[-1][-1]]
    with ThreadPoolExecutor(13) as inspectors:
        list(inspectors.map(pass_all, [ready[first::13] for first in range(13)]))
    clerk = connect()
    for nth in range(TRUCKS):
        call(clerk, "trucks/check_in", plate=f"T{nth}", wants=KIND)

    tally = timed("board/rows")[0]["tallies"][0]
    assert (tally["on_top"], tally["buried"], tally["fewest_lifts"]) == (1, len(stacks), 0)
    beneath = [it["placed"]["ready_below"] for it in timed("inspections/to_check")]
    assert beneath == [1] * (len(stacks) * HEIGHT - len(ready))
    waiting = timed("trucks/waiting")
    assert [it["plate"] for it in waiting] == [f"T{nth}" for nth in range(TRUCKS)]
    assert [it["suggested"]["lifts"] for it in waiting] == [0] + [7] * (TRUCKS - 1)
    assert len({it["suggested"]["number"] for it in waiting}) == TRUCKS


def check_long_queue():
    """Every container is passed, so each truck has the whole yard to choose from."""
    unchecked = [it["placed"] for it in call(connect(), "inspections/to_check")]
    with ThreadPoolExecutor(13) as inspectors:
        list(inspectors.map(pass_all, [unchecked[first::13] for first in range(13)]))
    clerk = connect()
    for nth in range(TRUCKS, LONG_QUEUE):
        call(clerk, "trucks/check_in", plate=f"T{nth}", wants=KIND)
    for first, second in itertools.product(BLOCKS, repeat=2):
        call(clerk, "lines/add", code=first + second, name="Another line")

    for name in QUERIES:
        timed(name)
    waiting = timed("trucks/waiting")
    assert [it["suggested"]["lifts"] for it in waiting] == [0] * LONG_QUEUE
    assert len({it["suggested"]["number"] for it in waiting}) == LONG_QUEUE


def check_correction_and_release():
    """No truck wants a reefer, so one can be released once it's been corrected and passed again."""
    def top():
        stack = call(connect(), "yard/stacks")[-1]
        return stack["containers"][-1], {"code": stack["code"], "revision": stack["revision"]}

    def release(status):
        placed, seen = top()
        timed("lifts/take_off", status=status, number=placed["number"], exit="released", **{"from": seen})

    release(400)
    change = {"was": KIND, "now": KIND | {"size": "reefer_20"}}
    timed("inspections/correct", number=top()[0]["number"], change=change)
    release(400)
    pass_all([top()[0]])
    release(200)
    assert len(timed("trucks/waiting")) == LONG_QUEUE


def check_orders():
    """The first order has 998 loads, and the rest ask for far more than the yard holds."""
    clerk = connect()
    ids = [call(clerk, "orders/enter", kind=KIND, reference=f"BK{nth}", quantity=999) for nth in range(ORDERS)]
    for truck in call(clerk, "trucks/waiting"):
        call(clerk, "trucks/cancel", id=truck["id"])
    for nth in range(998):
        call(clerk, "trucks/check_in_on_order", order_id=ids[0], plate=f"T{nth}")
    for truck in call(clerk, "trucks/waiting"):
        seen = {"code": truck["stack"]["code"], "revision": truck["stack"]["revision"]}
        number = truck["suggested"]["number"]
        call(clerk, "lifts/load_truck", number=number, truck_id=truck["id"], **{"from": seen})
    for nth, order_id in enumerate(ids):
        call(clerk, "trucks/check_in_on_order", order_id=order_id, plate=f"T{nth}")

    ready = len(BLOCKS) * STACKS * HEIGHT - 1 - 998
    promised = ORDERS * 999 - 998
    orders = call(clerk, "orders/unfinished")
    assert [it["id"] for it in orders] == ids
    assert [it["left"] for it in orders] == [0] + [998] * (ORDERS - 1)
    assert sum(it["short"] for it in orders) == promised - ready
    assert len(call(clerk, "orders/loads", id=ids[0])) == 998
    [tally] = [it for row in call(clerk, "board/rows") for it in row["tallies"] if it["kind"] == KIND]
    assert (tally["promised"], tally["outlook"]) == (promised, {"lifts": 0, "short": promised - ready, "free": 0})

    arguments = {"orders/find": {"typed": "bk-0"}, "orders/get": {"id": ids[-1]}, "orders/loads": {"id": ids[0]}}
    for screen, queries in SCREENS.items():
        # The best of five leaves out what the machine's other work adds to it.
        seconds = min(seconds_for(["account/me"] + queries, arguments) for _ in range(5))
        print(f"the {screen} screen: {seconds:.2f} s")
        assert seconds < MOST_SECONDS_FOR_A_SCREEN, screen


def seconds_for(queries, arguments):
    start = time.monotonic()
    for name in queries:
        send(connect(), name, **arguments.get(name, {}))
    return time.monotonic() - start


with tempfile.TemporaryDirectory() as folder, contextlib.chdir(folder):
    os.environ["DATA"] = "data"
    with running():
        check_largest_yard()
