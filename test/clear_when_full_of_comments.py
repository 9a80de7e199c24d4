#!/usr/bin/env python3
"""Fills a server that has 300 MB with comments, and checks that clearing still has room to work."""
import os

from built_server import call, join, server, sign_in
from floods import clear, fill_with_comments, give_up_on, repeat
from sample_clues import post_clue

os.environ["STET_MEMORY"] = "300M"
with open("server.log", "w") as log, server(log):
    join("cy", log)
    clue_ids = repeat(10_000, post_clue)
    sign_in("admin")
    give_up_on(clue_ids[:2_000])
    sign_in("cy")
    fill_with_comments(clue_ids)
    clear("cy")
    board = call("board/list")
    assert (board["waiting"], board["taken_down"]) == (0, 2_000)
    post_clue()
