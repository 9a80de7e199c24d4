#!/usr/bin/env python3
"""Posts the largest clue that's allowed to the built server, and reads it back after a restart."""
import contextlib
import http.cookiejar
import json
import os
import subprocess
import time
import urllib.error
import urllib.request
import uuid

URL = os.environ["URL"]
ADMIN = {"email": "admin@example.com", "password": "a-password"}
browser = urllib.request.build_opener(urllib.request.HTTPCookieProcessor(http.cookiejar.CookieJar()))


def call(export, **arguments):
    headers = {"Content-Type": "application/json", "Origin": URL, "Idempotency-Key": str(uuid.uuid4())}
    request = urllib.request.Request(f"{URL}/_calls/{export}", json.dumps(arguments).encode(), headers)
    with browser.open(request, timeout=30) as reply:
        return json.loads(reply.read() or "null")


@contextlib.contextmanager
def server():
    settings = {"ADMIN_EMAIL": ADMIN["email"], "ADMIN_PASSWORD": ADMIN["password"]}
    process = subprocess.Popen([os.environ["PROGRAM"]], env={**os.environ, **settings})
    try:
        wait_until_up()
        call("account/sign_in", **ADMIN)
        yield
    finally:
        process.kill()
        process.wait()


def wait_until_up():
    for _ in range(300):
        with contextlib.suppress(OSError):
            return browser.open(f"{URL}/healthz", timeout=5).close()
        time.sleep(0.1)
    raise SystemExit("The server didn't start.")


def largest_entry():
    """It has 200 characters, 50 letters, 20 steps and a note of 500 characters."""
    words = ["ABC"] * 14 + ["DE"] * 4
    steps = [{"id": i + 1, "kind": "word", "letters": word} for i, word in enumerate(words)]
    steps.append({"id": 19, "kind": "join", "inputs": list(range(1, 19))})
    steps.append({"id": 20, "kind": "reverse", "inputs": [19], "cue": "é" * 200})
    return {"text": "é" * 200, "answer": " ".join("".join(words)[::-1]), "note": "🧩" * 500, "steps": steps}


entry = largest_entry()
with server():
    clue_id = call("clues/post", entry=entry)

with server():
    solution = call("solving/page", id=clue_id)["solution"]
    assert len(solution["lines"]) == 20 and solution["note"] == entry["note"]
    assert solution["lines"][-1]["letters"] == "ED" * 4 + "CBA" * 14
