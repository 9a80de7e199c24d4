#!/usr/bin/env python3
"""Clears a member who has one clue more than ten calls take down, and checks it after a restart."""
from built_server import call, join, server
from floods import clear, post_clue, repeat

with open("server.log", "w") as log:
    with server(log):
        own_id = post_clue()
        join("cy", log)
        repeat(10_001, post_clue)
        call("solving/give_up", id=own_id)
        repeat(50, lambda: call("comments/add", clue_id=own_id, text="🧩" * 2000))
        assert clear("cy") == 11
        assert clear("cy") == 1

    with server(log):
        board = call("board/list")
        assert (board["waiting"], board["taken_down"]) == (0, 10_001)
        assert call("comments/list", clue_id=own_id) == []
        assert call("solving/page", id=own_id)["card"]["rating"] == 100
