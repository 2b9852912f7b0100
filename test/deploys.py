#!/usr/bin/env python3
"""Safely saves 16 definitions at once on the built server, of which 15 have the text that they had."""
from client import Account, at_once, new_server

bodies = {
    f"part{i}": {"columns": {f"c{i}_{j}": {"type": "string"} for j in range(6)}} for i in range(16)
}
columns = {name: {"type": "string", "nulls": 0} for body in bodies.values() for name in body["columns"]}
datasets = [f"d{i}" for i in range(1_000)]


def add_dataset(dataset):
    platform.call(201, "PUT", f"/datasets/{dataset}/contract", {"extends": list(bodies)})
    platform.call(201, "PUT", f"/datasets/{dataset}/versions/v1", {"rows": 1, "columns": columns})


def deploy(changed, setting, status):
    """Returns the reply to the one real change, which has to get this status."""

    def save(name):
        body, expected = ({**bodies[name], **setting}, status) if name == changed else (bodies[name], 200)
        return platform.call(expected, "PUT", f"/definitions/{name}?safe=true", body)

    return dict(zip(bodies, at_once(save, bodies, callers=16)))[changed]


with new_server("1G") as server:
    platform = Account(server, "platform")
    for name, body in bodies.items():
        platform.call(201, "PUT", f"/definitions/{name}", body)
    at_once(add_dataset, datasets)

    for round in range(20):
        refused = deploy("part7", {"min_rows": 2}, 409)
        assert (refused["error"], refused["broken"]) == ("would_break", 1_000)
    assert all(platform.call(200, "GET", f"/datasets/{dataset}/verdict")["passed"] for dataset in datasets)

    for round in range(20):
        deploy("part7", {"max_rows": 10 + round}, 200)
