"""Starts the built server, calls it and manages its members, for the scripts here and in slow/."""
import contextlib
import http.cookiejar
import json
import os
import re
import subprocess
import time
import urllib.error
import urllib.request
import uuid

URL = os.environ["URL"]
ADMIN = {"email": "admin@example.com", "password": "a-password"}
browser = urllib.request.build_opener(urllib.request.HTTPCookieProcessor(http.cookiejar.CookieJar()))


def call(export, **arguments):
    headers = {"Content-Type": "application/json", "Origin": URL, "Idempotency-Key": str(uuid.uuid4())}
    request = urllib.request.Request(f"{URL}/_calls/{export}", json.dumps(arguments).encode(), headers)
    with browser.open(request, timeout=30) as reply:
        return json.loads(reply.read() or "null")


def refusal(export, **arguments):
    """Returns the body of the 4xx reply that this call has to get."""
    try:
        call(export, **arguments)
    except urllib.error.HTTPError as error:
        assert error.code < 500, error
        return error.read().decode()
    raise AssertionError(f"{export} wasn't refused")


def sign_in(name):
    """Later calls are made as this member."""
    call("account/sign_in", email=f"{name}@example.com", password="a-password")


@contextlib.contextmanager
def server(log=None):
    """Signs in as the admin. The server prints its log and its mail, or writes them to the file `log`."""
    settings = {"ADMIN_EMAIL": ADMIN["email"], "ADMIN_PASSWORD": ADMIN["password"], "SMTP": "log"}
    process = subprocess.Popen([os.environ["PROGRAM"]], env={**os.environ, **settings}, stdout=log, stderr=log)
    try:
        wait_until_up()
        sign_in("admin")
        yield
    finally:
        process.kill()
        process.wait()


def wait_until_up():
    for _ in range(300):
        with contextlib.suppress(OSError):
            return browser.open(f"{URL}/healthz", timeout=5).close()
        time.sleep(0.1)
    raise SystemExit("The server didn't start.")


def join(name, log):
    """Later calls are made as this new member."""
    details = {"name": name, "email": f"{name}@example.com", "password": "a-password"}
    start = os.path.getsize(log.name)
    call("account/join", code=None, **details)
    for _ in range(300):
        with open(log.name) as printed:
            printed.seek(start)
            if code := re.search(r"(?<![\w-])\w{4}-\w{4}-\w{4}(?![\w-])", printed.read()):
                return call("account/join", code=code[0], **details)
        time.sleep(0.1)
    raise SystemExit("No code was mailed.")


def id_of(name):
    [member] = [person for person in call("people/list") if person["name"] == name]
    return member["id"]


def disable(name):
    """Later calls are made as the admin."""
    sign_in("admin")
    call("people/set_disabled", id=id_of(name), is_disabled=True)
