#!/usr/bin/env python3
"""Posts the largest clues that are allowed to the built server, and reads them back after a restart."""
from built_server import call, server
from sample_clues import longest_pieces


def largest_entry():
    """It has 200 characters, 50 letters, 20 steps and a note of 500 characters."""
    words = ["ABC"] * 14 + ["DE"] * 4
    steps = [{"id": i + 1, "kind": "word", "letters": word} for i, word in enumerate(words)]
    steps.append({"id": 19, "kind": "join", "inputs": list(range(1, 19))})
    steps.append({"id": 20, "kind": "reverse", "inputs": [19], "cue": "é" * 200})
    return {"text": "é" * 200, "answer": " ".join("".join(words)[::-1]), "note": "🧩" * 500, "steps": steps}


entry = largest_entry()
with server():
    clue_id = call("clues/post", entry=entry)
    long_id = call("clues/post", entry=longest_pieces())

with server():
    solution = call("solving/page", id=clue_id)["solution"]
    assert len(solution["lines"]) == 20 and solution["note"] == entry["note"]
    assert solution["lines"][-1]["letters"] == "ED" * 4 + "CBA" * 14

    last = call("solving/page", id=long_id)["solution"]["lines"][-1]
    assert last["letters"] == "FI" and len(last["struck"]) == 8 * 600 - 2
    call("clues/post", entry=call("clues/to_rework", id=long_id))
