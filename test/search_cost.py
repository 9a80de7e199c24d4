#!/usr/bin/env python3
"""Checks that a long search of the board costs the built server about as much as a short one."""
import time

from built_server import call, join, server

CLUE = "é" * 199 + "a"
STEPS = [{"id": 1, "kind": "word", "letters": "rats"}, {"id": 2, "kind": "reverse", "inputs": [1]}]


def seconds_for(search):
    """The best of several tries, so that a busy machine makes little difference."""
    times = []
    for _ in range(5):
        start = time.perf_counter()
        board = call("board/list", search=search)
        times.append(time.perf_counter() - start)
        assert board["page_count"] == 25, "every clue should match"
    return min(times)


with open("server.log", "w") as log, server(log):
    for _ in range(500):
        call("clues/post", entry={"text": CLUE, "answer": "star", "steps": STEPS})
    join("bo", log)

    ratio = seconds_for("a " * 100) / seconds_for("a")
    assert ratio < 10, f"a hundred words took {ratio:.0f} times as long as one"
