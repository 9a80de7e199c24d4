#!/usr/bin/env python3
"""Disables an admin who has sent many invitations, and has then filled the built server's memory."""
import os
import uuid

from built_server import call, disable, id_of, join, server, sign_in
from floods import fill_with_large_clues, repeat


def invite():
    call("people/invite", name="🧩" * 100, email=f"{uuid.uuid4()}@example.com", role="admin")


os.environ["STET_MEMORY"] = "300M"
with open("server.log", "w") as log, server(log):
    join("al", log)
    sign_in("admin")
    call("people/set_role", id=id_of("al"), role="admin")
    sign_in("al")
    repeat(1_000, invite)
    fill_with_large_clues()
    disable("al")
    assert [person["name"] for person in call("people/list")] == ["Admin", "al"]
