"""What the scripts share: starting the built server, and calling it as the page would."""
import contextlib
import datetime
import http.client
import json
import os
import re
import subprocess
import time
import uuid

TODAY = datetime.datetime.now(datetime.timezone.utc).date()
cookies = {}


class Refused(Exception):
    pass


def call(route, who="admin", **arguments):
    cookie = cookies.get(who, "")
    connection = http.client.HTTPConnection("127.0.0.1", int(os.environ["PORT"]), timeout=30)
    headers = {"content-type": "application/json", "cookie": cookie, "idempotency-key": str(uuid.uuid4())}
    connection.request("POST", f"/_calls/{route}", json.dumps(arguments), headers)
    reply = connection.getresponse()
    body = reply.read()
    if reply.status == 400:
        raise Refused(json.loads(body)["message"])
    assert reply.status < 300, (route, reply.status, body)
    cookies[who] = reply.getheader("set-cookie", cookie).split(";")[0]
    return json.loads(body or "null")


def sign_in():
    for _ in range(300):
        try:
            return call("account/sign_in", email="admin@example.com", password="a-long-password")
        except ConnectionRefusedError:
            time.sleep(0.1)
    raise SystemExit("The server didn't start.")


def join(name):
    account = {"name": name, "email": f"{name}@example.com", "password": "a-long-password"}
    call("account/join", name, **account)
    for _ in range(300):
        with open("log") as log:
            if code := re.search(r"mail: +(\w{4}-\w{4}-\w{4})", log.read()):
                return call("account/join", name, **account, code=code[1])
        time.sleep(0.1)
    raise SystemExit("No code was mailed.")


def day(offset):
    return str(TODAY + datetime.timedelta(offset))


def timed(route, **arguments):
    start = time.monotonic()
    result = call(route, **arguments)
    seconds, size = time.monotonic() - start, len(json.dumps(result, ensure_ascii=False).encode())
    print(f"{route}: {seconds * 1000:.0f} ms, {size:,} bytes")
    assert seconds < 2 and size < 3_000_000, route
    return result


@contextlib.contextmanager
def running():
    """Runs the server, with its admin signed in."""
    settings = {"ADMIN_EMAIL": "admin@example.com", "ADMIN_PASSWORD": "a-long-password", "DATA": "data", "SMTP": "log"}
    server = subprocess.Popen([os.environ["PROGRAM"]], env=os.environ | settings, stderr=open("log", "w"))
    try:
        sign_in()
        yield
    finally:
        server.terminate()
        server.wait()
