#!/usr/bin/env python3
"""Fills a built server that has 1 GB with ordinary texts, and starts it again in the same memory."""
import itertools

from client import Account, new_server

BODY = {"columns": {f"column_{i}": {"type": "string"} for i in range(70)}}


def fill(server):
    """Returns each account with the paths that it saved, up to the first 507."""
    saved = []
    for number in itertools.count():
        account = Account(server, f"team{number}")
        for pattern in [f"/definitions/d{number}-{{}}", f"/datasets/d{number}-{{}}/contract"]:
            paths, refusals = account.put_until_refused(pattern, BODY)
            saved.append((account, paths))
            if number >= 2 and refusals == {507}:
                return saved
            assert (len(paths), refusals) == (7_928, {409})


with new_server("1G") as server:
    saved = fill(server)
    server.stop_and_start()
    for account, paths in saved:
        account.expect_texts(paths, BODY)
    owner, paths = saved[0]
    owner.call(204, "DELETE", paths[0])
