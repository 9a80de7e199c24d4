#!/usr/bin/env python3
"""Checks that a long search of the board costs the built server about as much as a short one."""
import random
import time

from built_server import call, join, server

# The part that's searched for comes last, so each search has to read the whole of each clue.
TAIL = "pack my box with five dozen liquor jugs"
CLUE = TAIL.rjust(200, "ж")
AUTHOR = "Admin"
ANSWER_TAIL = "sphinxofblackquartz"
ANSWER = ANSWER_TAIL.rjust(50, "y")
STEPS = [{"id": 1, "kind": "word", "letters": ANSWER[::-1]}, {"id": 2, "kind": "reverse", "inputs": [1]}]


def long_search(dice, words):
    """Fills the 200 bytes that a search may have with different parts of these words."""
    longest = dice.choice([1, 2, 3, 6])
    parts = {word[at : at + size] for word in words for at in range(len(word)) for size in range(1, longest + 1)}
    parts = sorted(parts | {part.upper() for part in parts})
    dice.shuffle(parts)
    return " ".join(parts * 2)[:200]


def seconds_for(shelf, search):
    """The best of several tries, so that a busy machine makes little difference."""
    times = []
    for _ in range(5):
        start = time.perf_counter()
        board = call("board/list", shelf=shelf, search=search)
        times.append(time.perf_counter() - start)
        assert board["page_count"] == 25, "every clue should match"
    return min(times)


def check_cost(shelf, words):
    short = seconds_for(shelf, "j")
    for search in ["a " * 100, *(long_search(random.Random(seed), words) for seed in range(8))]:
        ratio = seconds_for(shelf, search) / short
        assert ratio < 10, f"{search!r} took {ratio:.0f} times as long as one letter"


with open("server.log", "w") as log, server(log):
    entry = {"text": CLUE, "answer": " ".join(ANSWER), "steps": STEPS}
    ids = [call("clues/post", entry=entry) for _ in range(500)]
    join("bo", log)
    check_cost("waiting", TAIL.split() + [AUTHOR])

    for clue_id in ids:
        call("solving/give_up", id=clue_id)
    check_cost("finished", TAIL.split() + [AUTHOR])
    check_cost("finished", [ANSWER_TAIL])
