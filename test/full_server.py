#!/usr/bin/env python3
"""Floods the built server until it has no memory to save more, and clears that away."""
import os
import urllib.error

from built_server import call, join, server
from floods import clear, post_clue, repeat


def fill(clue_ids):
    try:
        for clue_id in clue_ids:
            repeat(50, lambda: call("comments/add", clue_id=clue_id, text="🧩" * 2000))
    except urllib.error.HTTPError as error:
        assert error.code == 507, error


os.environ["STET_MEMORY"] = "300M"
with open("server.log", "w") as log, server(log):
    join("cy", log)
    fill(repeat(10_000, post_clue))
    clear("cy")
    board = call("board/list")
    assert (board["waiting"], board["taken_down"]) == (0, 10_000)
    post_clue()
