#!/usr/bin/env python3
"""Floods the built server until it has no memory to save more, and clears that away."""
import os
import urllib.error

from built_server import call, join, server, sign_in
from floods import clear, give_up_on, post_clue, repeat


def fill(clue_ids):
    try:
        for clue_id in clue_ids:
            repeat(50, lambda: call("comments/add", clue_id=clue_id, text="🧩" * 2000))
    except urllib.error.HTTPError as error:
        assert error.code == 507, error


os.environ["STET_MEMORY"] = "300M"
with open("server.log", "w") as log, server(log):
    join("cy", log)
    clue_ids = repeat(10_000, post_clue)
    sign_in("admin")
    give_up_on(clue_ids[:2_000])
    sign_in("cy")
    fill(clue_ids)
    clear("cy")
    board = call("board/list")
    assert (board["waiting"], board["taken_down"]) == (0, 2_000)
    post_clue()
