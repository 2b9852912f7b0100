#!/usr/bin/env python3
"""Previews and safely saves an edit that reaches more than the built server has memory to check."""
import itertools
import string

from client import call, expect_too_much, sign_up, start


def too_wide():
    """A contract inherits four whole quotas of columns."""
    names = map("".join, itertools.product(string.ascii_letters, repeat=4))
    parents = []
    for account in range(4):
        sign_up(f"wide{account}")
        for _ in range(16):
            parents.append(f"wide{len(parents)}")
            columns = {next(names): {} for _ in range(104_000)}
            call(201, "PUT", f"/definitions/{parents[-1]}", {"columns": columns})
    sign_up("wide")
    call(201, "PUT", "/definitions/wide", {})
    call(201, "PUT", "/datasets/wide/contract", {"extends": parents + ["wide"]})
    call(200, "PUT", "/definitions/wide?safe=true", {"max_rows": 8}, "save safely, with no version to check")
    call(201, "PUT", "/datasets/wide/versions/v1", {"rows": 0, "columns": {}})
    assert call(507, "GET", "/datasets/wide/verdict")["error"] == "over_memory"
    call(200, "PUT", "/definitions/wide?safe=true", {"max_rows": 8}, "save the same text safely")
    expect_too_much(507, "over_memory", "wide")
    assert call(507, "POST", "/definitions/wide/undo?safe=true")["error"] == "over_memory"
    call(200, "POST", "/definitions/wide/undo")


server = start()
try:
    too_wide()
finally:
    server.kill()
