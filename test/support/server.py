"""What the scripts share: starting the built server, and calling it as the manager."""
import contextlib
import http.client
import json
import os
import subprocess
import time

MANAGER = {"email": "manager@example.com", "password": "a-long-test-password"}
headers = {"content-type": "application/json", "origin": os.environ["URL"]}


def connect():
    return http.client.HTTPConnection("127.0.0.1", int(os.environ["PORT"]), timeout=60)


def send(connection, name, /, status=200, **arguments):
    connection.request("POST", f"/_calls/{name}", json.dumps(arguments), headers)
    reply = connection.getresponse()
    body = reply.read()
    assert reply.status == status, (name, reply.status, body)
    for cookie in reply.headers.get_all("set-cookie", []):
        if cookie.startswith("s="):
            headers["cookie"] = cookie.split(";")[0]
    return body


def call(connection, name, /, **arguments):
    return json.loads(send(connection, name, **arguments))


def wait_for_server():
    for _ in range(300):
        try:
            return connect().connect()
        except ConnectionRefusedError:
            time.sleep(0.1)
    raise TimeoutError("the server didn't start")


@contextlib.contextmanager
def running():
    settings = {"ADMIN_EMAIL": MANAGER["email"], "ADMIN_PASSWORD": MANAGER["password"]}
    with open("server.log", "a") as log:
        server = subprocess.Popen([os.environ["PROGRAM"]], env=os.environ | settings, stderr=log)
        try:
            wait_for_server()
            call(connect(), "account/sign_in", **MANAGER)
            yield
        finally:
            server.terminate()
            server.wait()
