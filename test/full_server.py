#!/usr/bin/env python3
"""Fills a built server that has 1 GB with ordinary texts, and starts it again in the same memory."""
from client import fill_with_texts, new_server

BODY = {"columns": {f"column_{i}": {"type": "string"} for i in range(70)}}

with new_server("1G") as server:
    saved = fill_with_texts(server, BODY)
    full_quotas = [len(paths) for _, paths in saved[:-1]]
    assert len(full_quotas) >= 4 and set(full_quotas) == {7_928}, full_quotas

    server.stop_and_start()
    for account, paths in saved:
        account.expect_texts(paths, BODY)
    owner, paths = saved[0]
    owner.call(204, "DELETE", paths[0])
