#!/usr/bin/env python3
"""Opens data that the last release without orders saved, and then restarts on what this one adds.

There, A01 held three ready NOR 20′ dry containers. The third was loaded onto T0, and T1 is waiting.
"""
import pathlib
import tarfile

from support.server import call, connect, running

KIND = {"line": "NOR", "size": "dry_20"}


def ask(name, /, **arguments):
    return call(connect(), name, **arguments)


def load_only_truck():
    [truck], stack = ask("trucks/waiting"), ask("yard/stacks")[0]
    seen = {"code": stack["code"], "revision": stack["revision"]}
    ask("lifts/load_truck", number=truck["suggested"]["number"], truck_id=truck["id"], **{"from": seen})


def figures():
    return [(it["reference"], it["loaded"], it["waiting"], it["left"]) for it in ask("orders/unfinished")]


def everything():
    orders = ask("orders/unfinished")
    return orders, [ask("orders/loads", id=it["id"]) for it in orders], ask("history/latest")


with tarfile.open(pathlib.Path(__file__).parent / "support/before_orders.tar.gz") as saved:
    saved.extractall()

with running():
    assert figures() == []
    assert [it["plate"] for it in ask("trucks/waiting")] == ["T1"]
    order_id = ask("orders/enter", kind=KIND, reference="BK1", quantity=3)
    load_only_truck()
    assert figures() == [("BK1", 0, 0, 3)]

    ask("trucks/check_in_on_order", order_id=order_id, plate="T2")
    load_only_truck()
    ask("trucks/check_in_on_order", order_id=order_id, plate="T3")
    assert figures() == [("BK1", 1, 1, 1)]
    assert [it["what"] for it in ask("history/latest")["entries"][:3]] == [
        "Released from A01 onto truck T2, on order BK1",
        "Released from A01 onto truck T1",
        "Released from A01 onto truck T0",
    ]
    assert [it["plate"] for it in ask("orders/loads", id=order_id)] == ["T2"]
    before = everything()

with running():
    assert everything() == before
