#!/usr/bin/env python3
"""Floods the last build that had no limit on comments, and has this one clear that away.

Run it from a clone that has the history. It builds both, which takes a few minutes.
"""
import os
import pathlib
import socket
import subprocess
import sys
import tempfile

OLD_COMMIT = "7dfbc8f"
project = pathlib.Path(__file__).resolve().parent.parent
with socket.create_server(("127.0.0.1", 0)) as free:
    port = free.getsockname()[1]
os.environ.update(PORT=str(port), URL=f"http://127.0.0.1:{port}")
sys.path.insert(0, str(project / "test"))

from built_server import call, join, server
from floods import clear, repeat
from sample_clues import post_clue


def use_build_of(folder):
    subprocess.run(["stet", "build"], cwd=folder, check=True)
    os.environ["PROGRAM"] = f"{folder}/tmp/main"


def flood(name, clue_id, comments, clues, log):
    join(name, log)
    assert call("solving/guess", id=clue_id, typed="star")
    repeat(comments, lambda: call("comments/add", clue_id=clue_id, text="x" * 2000))
    repeat(clues, post_clue)


with tempfile.TemporaryDirectory() as old, tempfile.TemporaryDirectory() as scratch:
    files = subprocess.run(["git", "archive", OLD_COMMIT], cwd=project, check=True, capture_output=True)
    subprocess.run(["tar", "-x"], cwd=old, input=files.stdout, check=True)
    os.chdir(scratch)
    with open("server.log", "w") as log:
        use_build_of(old)
        with server(log):
            clue_id = post_clue()
            call("comments/add", clue_id=clue_id, text="Be kind.")
            flood("cy", clue_id, 40_000, 10_000, log)
            # Stet limits a member to 100,000 saves a day, so the larger floods have one each.
            flood("di", clue_id, 50_001, 0, log)
            flood("ed", clue_id, 0, 80_000, log)

        use_build_of(project)
        with server(log):
            assert clear("cy") == 17
            assert clear("di") == 11
            assert clear("ed") == 80

        with server(log):
            assert [it["text"] for it in call("comments/list", clue_id=clue_id)] == ["Be kind."]
            card = call("solving/page", id=clue_id)["card"]
            assert (card["rating"], card["results"]) == (0, 3)
            board = call("board/list")
            assert (board["waiting"], board["taken_down"]) == (0, 0)
