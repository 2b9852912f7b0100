#!/usr/bin/env python3
"""Previews and safely saves an edit that reaches more than the built server has memory to check."""
import itertools
import string

from client import Account, new_server


def too_wide(server):
    """A contract inherits four whole quotas of columns."""
    names = map("".join, itertools.product(string.ascii_letters, repeat=4))
    parents = []
    for account in range(4):
        owner = Account(server, f"wide{account}")
        for _ in range(16):
            parents.append(f"wide{len(parents)}")
            columns = {next(names): {} for _ in range(104_000)}
            owner.call(201, "PUT", f"/definitions/{parents[-1]}", {"columns": columns})
    owner = Account(server, "wide")
    owner.call(201, "PUT", "/definitions/wide", {})
    owner.call(201, "PUT", "/datasets/wide/contract", {"extends": parents + ["wide"]})
    owner.call(200, "PUT", "/definitions/wide?safe=true", {"max_rows": 8}, "save safely, with no version to check")
    owner.call(201, "PUT", "/datasets/wide/versions/v1", {"rows": 0, "columns": {}})
    assert owner.call(507, "GET", "/datasets/wide/verdict")["error"] == "over_memory"
    owner.call(200, "PUT", "/definitions/wide?safe=true", {"max_rows": 8}, "save the same text safely")
    owner.expect_too_much(507, "over_memory", "wide")
    assert owner.call(507, "POST", "/definitions/wide/undo?safe=true")["error"] == "over_memory"
    owner.call(200, "POST", "/definitions/wide/undo")


with new_server() as server:
    too_wide(server)
