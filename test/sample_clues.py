"""Large clues, for the scripts here and in slow/."""
from built_server import call

STEPS = [{"id": 1, "kind": "word", "letters": "rats"}, {"id": 2, "kind": "reverse", "inputs": [1]}]


def post_clue():
    """Its text takes as many bytes as a clue's can."""
    return call("clues/post", entry={"text": "🧩" * 200, "answer": "star", "steps": STEPS})


def longest_pieces():
    """Each quote has 600 letters. They're joined into two pieces, and one is taken out of the other."""
    text = "ﬃ" * 200
    steps = [{"kind": "quote", "cue": text}] * 16 + [
        {"kind": "join", "inputs": list(range(1, 9))},
        {"kind": "join", "inputs": list(range(9, 17))},
        {"kind": "trim", "letters": "outer", "inputs": [18]},
        {"kind": "take_out", "inputs": [19, 17], "after": 1},
    ]
    return {"text": text, "answer": "fi", "steps": [{"id": i + 1, **step} for i, step in enumerate(steps)]}
