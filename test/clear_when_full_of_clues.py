#!/usr/bin/env python3
"""Fills a server that has 1 GB with the largest clues, and checks that clearing gives the room back."""
import os

from built_server import call, join, server, sign_in
from floods import clear, fill_with_large_clues, post_large_clues

os.environ["STET_MEMORY"] = "1G"
with open("server.log", "w") as log, server(log):
    join("bo", log)
    join("cy", log)
    fill_with_large_clues()
    clear("cy")
    for name in ["admin", "bo"]:
        sign_in(name)
        board = call("board/list")
        assert (board["waiting"], board["taken_down"]) == (0, 0)
    post_large_clues(10_000)
