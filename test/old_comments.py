#!/usr/bin/env python3
"""Starts the built server on comments that were saved before there was a limit on them.

The build of commit 7dfbc8f wrote old_comments.tar.gz. In it, Cy has solved Ann's clue, and has
added "Comment 1" to "Comment 60".
"""
import pathlib
import shutil

from built_server import call, refusal, server, sign_in

shutil.unpack_archive(pathlib.Path(__file__).with_name("old_comments.tar.gz"))
with server():
    sign_in("ann")
    [clue] = call("clues/mine")
    thread = call("comments/list", clue_id=clue["id"])
    assert [comment["text"] for comment in thread] == [f"Comment {n}" for n in range(1, 61)]
    call("comments/add", clue_id=clue["id"], text="Please stop.")

    sign_in("cy")
    for comment in thread[:11]:
        assert "at most 50" in refusal("comments/add", clue_id=clue["id"], text="More")
        call("comments/delete", clue_id=clue["id"], id=comment["id"])
    call("comments/add", clue_id=clue["id"], text="More")
    assert "at most 50" in refusal("comments/add", clue_id=clue["id"], text="More")
