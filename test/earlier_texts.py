#!/usr/bin/env python3
"""Leaves the built server more earlier texts than it has memory for, and puts them back."""
import itertools
import os
import string

from client import call, compact, sign_up, start

names = map("".join, itertools.product(string.ascii_letters, repeat=4))

# Each is about 1 MiB. The wide one takes the most memory once it's read.
WIDE = {"extends": [], "columns": {next(names): {} for _ in range(104_000)}}
LONG = {"extends": [], "columns": {"c": {"allowed": ["x" * 1_040_000]}}}


def paths_of(kind, count):
    return [path for i in range(count) for path in (f"/definitions/{kind}{i}", f"/datasets/{kind}{i}/contract")]


def hoard(text, paths):
    """Each text stops counting toward the quota when it's replaced."""
    for path in paths:
        call(201, "PUT", path, text)
        call(200, "PUT", path, {})


def put_back(text, paths):
    for path, query in zip(paths[:2] + paths[-2:], ["", "?safe=true", "?safe=true", ""]):
        call(200, "POST", f"{path}/undo{query}", label=f"undo {path}{query}")
        assert compact(call(200, "GET", path)["definition"]) == compact(text)


os.environ["STET_MEMORY"] = "512M"
server = start()
try:
    sign_up("hoarder")
    wide, long = paths_of("wide", 30), paths_of("long", 300)
    hoard(WIDE, wide)
    hoard(LONG, long)

    server.kill()
    server.wait()
    server = start()
    put_back(WIDE, wide)
    put_back(LONG, long)
finally:
    server.kill()
