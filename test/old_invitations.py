#!/usr/bin/env python3
"""Starts the built server on invitations that were sent before their senders were recorded.

The build of commit c117ddf wrote old_invitations.tar.gz. In it, Al is an admin, and has invited Di
and Ed.
"""
import pathlib
import shutil

from built_server import call, disable, server, sign_in

shutil.unpack_archive(pathlib.Path(__file__).with_name("old_invitations.tar.gz"))
with server():
    sign_in("al")
    call("people/invite", name="ed", email="ed@example.com", role="member")
    disable("al")
    assert [person["name"] for person in call("people/list") if person["is_invited"]] == ["di"]
