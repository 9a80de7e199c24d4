"""Floods the built server and clears it, for the scripts here and in slow/."""
import contextlib
import time
import urllib.error
from concurrent.futures import ThreadPoolExecutor

from built_server import call, disable, id_of
from sample_clues import longest_pieces


def repeat(times, send):
    with ThreadPoolExecutor(8) as pool:
        return list(pool.map(lambda _: send(), range(times)))


def post_large_clues(count):
    entry = {**longest_pieces(), "note": "🧩" * 500}
    repeat(count, lambda: call("clues/post", entry=entry))


@contextlib.contextmanager
def until_full():
    """Ends its block once the server has no memory to save more, and fails if that never happens."""
    try:
        yield
    except urllib.error.HTTPError as error:
        assert error.code == 507, error
    else:
        raise AssertionError("the server never filled")


def fill_with_large_clues():
    with until_full():
        post_large_clues(50_000)


def fill_with_comments(clue_ids):
    with until_full():
        for clue_id in clue_ids:
            repeat(50, lambda: call("comments/add", clue_id=clue_id, text="🧩" * 2000))


def give_up_on(clue_ids):
    with ThreadPoolExecutor(8) as pool:
        list(pool.map(lambda clue_id: call("solving/give_up", id=clue_id), clue_ids))


def clear(name):
    """Has the admin disable her and clear her posts, as the page does. Returns how many calls it took."""
    disable(name)
    member_id = id_of(name)
    start = time.perf_counter()
    for calls in range(1, 100):
        if call("moderation/clear_posts", id=member_id):
            print(f"Clearing {name} took {time.perf_counter() - start:.2f} s, in {calls} calls.")
            return calls
    raise AssertionError("it never finished")
