#!/usr/bin/env python3
"""Previews and safely saves an edit that reaches more than the built server has time to check.

Run it in an empty folder, with the built server's path in PROGRAM and a free port in PORT.
"""
import pathlib
import random
import sys

sys.path.append(str(pathlib.Path(__file__).resolve().parent.parent / "test"))
from client import Account, new_server


def too_tangled(server):
    """Each of 3,000 datasets has a tangle of its own, which takes about a tenth of a second."""
    owner = Account(server, "tangled")
    draw = random.Random(0)
    for i in range(3_000):
        parents = [f"t{j}" for j in draw.sample(range(max(i - 50, 0), i), min(i, 4))]
        columns = {f"c{n}": {"type": f"t{i}"} for n in draw.sample(range(10_000), 200)}
        owner.call(201, "PUT", f"/definitions/t{i}", {"extends": parents, "columns": columns})
    owner.call(201, "PUT", "/definitions/tangled", {})
    for i in range(3_000):
        parents = [f"t{j}" for j in draw.sample(range(2_950, 3_000), 40)]
        owner.call(201, "PUT", f"/datasets/d{i}/contract", {"extends": parents + ["tangled"]})
        owner.call(201, "PUT", f"/datasets/d{i}/versions/v1", {"rows": 0, "columns": {}})

    def carry_on():
        for i in range(10):
            owner.call(201, "PUT", f"/datasets/d{i}/versions/v2", {"rows": 1, "columns": {}})
            assert owner.call(200, "GET", f"/datasets/d{i}/verdict")["version"] == "v2"

    owner.expect_too_much(504, "unavailable", "tangled", carry_on)


with new_server() as server:
    too_tangled(server)
