#!/usr/bin/env python3
"""Fills the largest yard that the app allows through the built server, and reads it back."""
import http.client
import json
import os
import string
import subprocess
import time
from concurrent.futures import ThreadPoolExecutor

BLOCKS, STACKS, HEIGHT = string.ascii_uppercase, 99, 8
KIND = {"line": "NOR", "size": "dry_20"}
MANAGER = {"email": "manager@example.com", "password": "a-long-test-password"}
headers = {"content-type": "application/json", "origin": os.environ["URL"]}


def connect():
    return http.client.HTTPConnection("127.0.0.1", int(os.environ["PORT"]), timeout=60)


def call(connection, name, /, **arguments):
    connection.request("POST", f"/_calls/{name}", json.dumps(arguments), headers)
    reply = connection.getresponse()
    body = reply.read()
    assert reply.status == 200, (name, reply.status, body)
    if cookie := reply.getheader("set-cookie"):
        headers["cookie"] = cookie.split(";")[0]
    return json.loads(body)


def wait_for_server():
    for _ in range(300):
        try:
            return connect().connect()
        except ConnectionRefusedError:
            time.sleep(0.1)
    raise TimeoutError("the server didn't start")


def number_for(serial):
    digits = f"{serial:06}"
    values = [31, 30, 31, 32] + [int(digit) for digit in digits]  # The first four are T, S, T and U.
    return f"TSTU{digits}{sum(value << place for place, value in enumerate(values)) % 11 % 10}"


def fill(block):
    connection = connect()
    call(connection, "ground/add_stacks", block=block, count=STACKS, limit=HEIGHT)
    for slot in range(STACKS * HEIGHT):
        onto = {"code": f"{block}{slot // HEIGHT + 1:02}", "revision": slot % HEIGHT}
        number = number_for(ord(block) * 1000 + slot)
        call(connection, "lifts/put_on", number=number, kind=KIND, onto=onto)


def timed(name):
    start = time.monotonic()
    result = call(connect(), name)
    print(f"{name}: {time.monotonic() - start:.2f} s")
    return result


def check_largest_yard():
    wait_for_server()
    call(connect(), "account/sign_in", **MANAGER)
    call(connect(), "lines/add", code="NOR", name="Norvik Line")
    with ThreadPoolExecutor(13) as drivers:
        list(drivers.map(fill, BLOCKS))

    count = len(BLOCKS) * STACKS
    lifts = [[it["lifts"] for it in stack["containers"]] for stack in timed("yard/stacks")]
    assert lifts == [[7, 6, 5, 4, 3, 2, 1, 0]] * count
    assert timed("board/rows")[0]["tallies"][0]["unchecked"] == count * HEIGHT
    assert len(timed("inspections/to_check")) == count * HEIGHT


settings = {"ADMIN_EMAIL": MANAGER["email"], "ADMIN_PASSWORD": MANAGER["password"]}
with open("server.log", "w") as log:
    server = subprocess.Popen([os.environ["PROGRAM"]], env=os.environ | settings, stderr=log)
    try:
        check_largest_yard()
    finally:
        server.terminate()
        server.wait()
