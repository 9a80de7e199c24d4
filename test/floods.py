"""Floods the built server and clears it, for the scripts here and in slow/."""
import time
import urllib.error
from concurrent.futures import ThreadPoolExecutor

from built_server import call, sign_in

STEPS = [{"id": 1, "kind": "word", "letters": "rats"}, {"id": 2, "kind": "reverse", "inputs": [1]}]


def post_clue():
    """Its text takes as many bytes as a clue's can."""
    return call("clues/post", entry={"text": "🧩" * 200, "answer": "star", "steps": STEPS})


def longest_pieces():
    """Each quote has 600 letters. They're joined into two pieces, and one is taken out of the other."""
    text = "ﬃ" * 200
    steps = [{"kind": "quote", "cue": text}] * 16 + [
        {"kind": "join", "inputs": list(range(1, 9))},
        {"kind": "join", "inputs": list(range(9, 17))},
        {"kind": "trim", "letters": "outer", "inputs": [18]},
        {"kind": "take_out", "inputs": [19, 17], "after": 1},
    ]
    return {"text": text, "answer": "fi", "steps": [{"id": i + 1, **step} for i, step in enumerate(steps)]}


def repeat(times, send):
    with ThreadPoolExecutor(8) as pool:
        return list(pool.map(lambda _: send(), range(times)))


def post_large_clues(count):
    entry = {**longest_pieces(), "note": "🧩" * 500}
    repeat(count, lambda: call("clues/post", entry=entry))


def fill_with_large_clues():
    try:
        post_large_clues(50_000)
    except urllib.error.HTTPError as error:
        assert error.code == 507, error
    else:
        raise AssertionError("the server never filled")


def give_up_on(clue_ids):
    with ThreadPoolExecutor(8) as pool:
        list(pool.map(lambda clue_id: call("solving/give_up", id=clue_id), clue_ids))


def id_of(name):
    [member] = [person for person in call("people/list") if person["name"] == name]
    return member["id"]


def disable(name):
    """Later calls are made as the admin."""
    sign_in("admin")
    call("people/set_disabled", id=id_of(name), is_disabled=True)


def clear(name):
    """Has the admin disable her and clear her posts, as the page does. Returns how many calls it took."""
    disable(name)
    member_id = id_of(name)
    start = time.perf_counter()
    for calls in range(1, 100):
        if call("moderation/clear_posts", id=member_id):
            print(f"Clearing {name} took {time.perf_counter() - start:.2f} s, in {calls} calls.")
            return calls
    raise AssertionError("it never finished")
