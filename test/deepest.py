#!/usr/bin/env python3
"""Sends the built server the longest chains of definitions that its limits allow."""
from client import Account, new_server


def deep_dispute(server):
    """Each link of a long chain puts `strict` first, as the contract [strict, standard] does."""
    owner = Account(server, "disputed")
    for name, nullable in [("lenient", True), ("strict", False)]:
        columns = {f"c{i}": {"nullable": nullable} for i in range(30_000)}
        owner.call(201, "PUT", f"/definitions/{name}", {"columns": columns})
    owner.call(201, "PUT", "/definitions/link0", {"extends": ["lenient", "strict"]})
    for i in range(1, 9_998):
        owner.call(201, "PUT", f"/definitions/link{i}", {"extends": ["strict", f"link{i - 1}"]})
    owner.call(201, "PUT", "/datasets/disputed/contract", {"extends": ["link9997"]})
    profile = {"rows": 1, "columns": {name: {"type": "t", "nulls": 1} for name in columns}}
    owner.call(201, "PUT", "/datasets/disputed/versions/v1", profile)
    verdict = owner.call(200, "GET", "/datasets/disputed/verdict", label="settle a dispute 10,000 deep")
    assert len(verdict["violations"]) == len(columns)


def deep_contract(server):
    """A profile of 8 MiB of values meets a chain of 10,000 definitions. Returns their owner."""
    owner = Account(server, "deep")
    allowed = [f"{i:x}" for i in range(135_000)]
    owner.call(201, "PUT", "/definitions/d0", {"columns": {"c": {"allowed": allowed}}})
    for i in range(1, 10_000):
        owner.call(201, "PUT", f"/definitions/d{i}", {"extends": [f"d{j}" for j in range(max(i - 3, 0), i)]})
    owner.call(409, "PUT", "/definitions/one-too-many", {})
    owner.call(201, "PUT", "/datasets/deep/contract", {"extends": ["d9999"]})
    cycle = owner.call(409, "PUT", "/definitions/d0", {"extends": ["d9999"]}, "refuse a long cycle")["cycle"]
    assert cycle[:2] == ["d0", "d9999"] and cycle[-1] == "d0" and len(cycle) > 3_333

    column = {"type": "string", "nulls": 0, "values": [f"{i:x}" for i in range(1_050_000)]}
    profile = {"rows": 2_000_000, "columns": {"c": column}}
    owner.call(201, "PUT", "/datasets/deep/versions/v1", profile, "post a million values")
    first = owner.call(200, "GET", "/datasets/deep/verdict", label="check them")
    assert first["violations"][0]["message"].startswith("has 915,000 values")
    assert owner.call(200, "GET", "/datasets/deep/verdict", label="ask again") == first

    heirs = owner.call(200, "GET", "/definitions?inherits=d0&limit=1000", label="list the root's heirs")
    assert heirs["names"] == sorted(f"d{i}" for i in range(1, 10_000))[:1_000]
    assert owner.call(200, "GET", "/datasets?inherits=d0")["names"] == ["deep"]
    assert owner.call(200, "POST", "/definitions/d0/preview", {}, "preview its edit")["changes"][0]["passed_after"]

    with owner.events("/events?dataset=deep") as events:
        next(events)
        owner.call(200, "PUT", "/definitions/d0", {}, "edit the root")
        next(events)
    assert owner.call(200, "GET", "/datasets/deep/verdict", label="check them again")["passed"]
    return owner


with new_server() as server:
    deep_dispute(server)
    owner = deep_contract(server)

    server.kill_and_start()
    assert owner.call(200, "GET", "/datasets/deep/verdict", label="check them after a kill")["passed"]
    assert owner.call(409, "POST", "/definitions/d0/undo?safe=true", label="refuse to undo the root")["broken"] == 1
    owner.call(200, "POST", "/definitions/d0/undo", label="force that")
    assert not owner.call(200, "GET", "/datasets/deep/verdict")["passed"]

    server.stop()
