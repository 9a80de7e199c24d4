#!/usr/bin/env python3
"""Starts the built server on clues that were saved when there were only five kinds of step.

The build of commit 2bf61b7 wrote old_clues.tar.gz. In it, Ann has posted CARPET, at which Bo has
taken one hint, and a PLANET that has the other kinds of step.
"""
import pathlib
import shutil

from built_server import call, server, sign_in


def pieces(lines):
    return [line["letters"] for line in lines]


shutil.unpack_archive(pathlib.Path(__file__).with_name("old_clues.tar.gz"))
with server():
    sign_in("ann")
    ids = {clue["answer"]: clue["id"] for clue in call("clues/mine")}
    planet = call("solving/page", id=ids["PLANET"])["solution"]
    assert pieces(planet["lines"]) == ["TEP", "PET", "NAL", "LAN", "PLANET"]

    sign_in("bo")
    assert pieces(call("solving/page", id=ids["CARPET"])["progress"]["hints"]) == ["CAR"]
    assert call("solving/guess", id=ids["CARPET"], typed="carpet")
    page = call("solving/page", id=ids["CARPET"])
    assert page["card"]["rating"] == 20
    assert pieces(page["solution"]["lines"]) == ["CAR", "PET", "CARPET"]
