#!/usr/bin/env python3
"""Clears a member who has one clue more than ten calls clear, and checks it after a restart."""
from built_server import call, join, server, sign_in
from floods import clear, give_up_on, repeat
from sample_clues import post_clue

with open("server.log", "w") as log:
    with server(log):
        own_id = post_clue()
        join("cy", log)
        clue_ids = repeat(10_001, post_clue)
        call("solving/give_up", id=own_id)
        repeat(50, lambda: call("comments/add", clue_id=own_id, text="🧩" * 2000))
        sign_in("admin")
        give_up_on(clue_ids[::2])
        assert clear("cy") == 11
        assert clear("cy") == 1

    with server(log):
        board = call("board/list")
        assert (board["waiting"], board["taken_down"]) == (0, 5_001)
        assert call("comments/list", clue_id=own_id) == []
        assert call("solving/page", id=own_id)["card"]["rating"] == 100
