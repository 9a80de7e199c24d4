#!/usr/bin/env python3
"""Fills a server that has 1 GB with the largest clues, and checks that clearing gives the room back."""
import os
import urllib.error

from built_server import call, join, server, sign_in
from floods import clear, longest_pieces, repeat

LARGE_CLUE = {**longest_pieces(), "note": "🧩" * 500}


def post_large_clues(count):
    repeat(count, lambda: call("clues/post", entry=LARGE_CLUE))


def fill():
    try:
        post_large_clues(50_000)
    except urllib.error.HTTPError as error:
        assert error.code == 507, error
    else:
        raise AssertionError("the server never filled")


os.environ["STET_MEMORY"] = "1G"
with open("server.log", "w") as log, server(log):
    join("bo", log)
    join("cy", log)
    fill()
    clear("cy")
    for name in ["admin", "bo"]:
        sign_in(name)
        board = call("board/list")
        assert (board["waiting"], board["taken_down"]) == (0, 0)
    post_large_clues(10_000)
