#!/usr/bin/env python3
"""Leaves the built server more earlier texts than it has memory for, and puts them back."""
import itertools
import string

from client import Account, compact, new_server

names = map("".join, itertools.product(string.ascii_letters, repeat=4))

# Each is about 1 MiB. The wide one takes the most memory once it's read.
WIDE = {"extends": [], "columns": {next(names): {} for _ in range(104_000)}}
LONG = {"extends": [], "columns": {"c": {"allowed": ["x" * 1_040_000]}}}


def paths_of(kind, count):
    return [path for i in range(count) for path in (f"/definitions/{kind}{i}", f"/datasets/{kind}{i}/contract")]


def hoard(owner, text, paths):
    """Each text stops counting toward the quota when it's replaced."""
    for path in paths:
        owner.call(201, "PUT", path, text)
        owner.call(200, "PUT", path, {})


def put_back(owner, text, paths):
    for path, query in zip(paths[:2] + paths[-2:], ["", "?safe=true", "?safe=true", ""]):
        owner.call(200, "POST", f"{path}/undo{query}", label=f"undo {path}{query}")
        assert compact(owner.call(200, "GET", path)["definition"]) == compact(text)


with new_server("512M") as server:
    owner = Account(server, "hoarder")
    wide, long = paths_of("wide", 30), paths_of("long", 300)
    hoard(owner, WIDE, wide)
    hoard(owner, LONG, long)

    server.kill_and_start()
    put_back(owner, WIDE, wide)
    put_back(owner, LONG, long)
