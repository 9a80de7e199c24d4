#!/usr/bin/env python3
"""Checks that a long search of the board costs the built server about as much as a short one."""
import random
import time

from built_server import call, join, server

# The part that's searched for comes last, so each search has to read the whole of each clue.
TAIL = "pack my box with five dozen liquor jugs"
CLUE = TAIL.rjust(200, "ж")
AUTHOR = "Admin"
STEPS = [{"id": 1, "kind": "word", "letters": "rats"}, {"id": 2, "kind": "reverse", "inputs": [1]}]


def long_search(dice):
    """Fills the 200 bytes that a search may have with different parts of the clue and its author."""
    longest = dice.choice([1, 2, 3, 6])
    words = TAIL.split() + [AUTHOR]
    parts = {word[at : at + size] for word in words for at in range(len(word)) for size in range(1, longest + 1)}
    parts = sorted(parts | {part.upper() for part in parts})
    dice.shuffle(parts)
    return " ".join(parts)[:200]


def seconds_for(search):
    """The best of several tries, so that a busy machine makes little difference."""
    times = []
    for _ in range(5):
        start = time.perf_counter()
        board = call("board/list", search=search)
        times.append(time.perf_counter() - start)
        assert board["page_count"] == 25, "every clue should match"
    return min(times)


with open("server.log", "w") as log, server(log):
    for _ in range(500):
        call("clues/post", entry={"text": CLUE, "answer": "star", "steps": STEPS})
    join("bo", log)

    short = seconds_for("j")
    for search in ["a " * 100, *(long_search(random.Random(seed)) for seed in range(8))]:
        ratio = seconds_for(search) / short
        assert ratio < 10, f"{search!r} took {ratio:.0f} times as long as one letter"
