#!/usr/bin/env python3
"""Previews and safely saves edits that reach many datasets, on the built server."""
import itertools
import random
import threading
import time
from concurrent.futures import ThreadPoolExecutor

from client import Account, at_once, new_server


def add_datasets(owner, datasets, contract, profile):
    def add(dataset):
        owner.call(201, "PUT", f"/datasets/{dataset}/contract", contract(dataset))
        owner.call(201, "PUT", f"/datasets/{dataset}/versions/v1", profile)

    at_once(add, datasets)


def long_lists(server):
    """The lists stop at 1,000 datasets and 20 violations, and the counts don't."""
    owner = Account(server, "long")
    owner.call(201, "PUT", "/definitions/base", {})
    datasets = [f"d{i:04}" for i in range(1_001)]
    add_datasets(owner, datasets, lambda _: {"extends": ["base"]}, {"rows": 10, "columns": {}})
    columns = [f"c{i}" for i in range(25)]
    edit = {"columns": {name: {} for name in columns}}
    preview = owner.call(200, "POST", "/definitions/base/preview", edit, "preview 1,001 broken datasets")
    assert [preview[count] for count in ("reached", "changed", "broken")] == [1_001] * 3
    assert [change["dataset"] for change in preview["changes"]] == datasets[:1_000]
    added = [{"column": name, "rule": "present", "message": "is missing"} for name in columns[:20]]
    assert all(change["added"] == added and change["added_count"] == 25 for change in preview["changes"])

    refused = owner.call(409, "PUT", "/definitions/base?safe=true", edit)
    assert {field: refused[field] for field in preview} == preview
    first = owner.call(200, "GET", "/datasets?inherits=base&limit=1000")
    rest = owner.call(200, "GET", f"/datasets?inherits=base&from={first['next']}")
    assert first["names"] + rest["names"] == datasets and rest["next"] is None


def busy_heirs(server):
    """1,000 datasets of 50 columns inherit through 1,000 tangled definitions, and versions keep coming."""
    owner = Account(server, "busy")
    draw = random.Random(0)
    names = [f"c{i}" for i in range(50)]
    values = [f"value{i}" for i in range(20)]

    def root(allowed):
        return {"columns": {name: {"nullable": False, "allowed": allowed} for name in names}}

    owner.call(201, "PUT", "/definitions/t0", root(values))
    for i in range(1, 1_000):
        parents = [f"t{j}" for j in draw.sample(range(max(i - 50, 0), i), min(i, 4))]
        columns = {name: {"type": "string"} for name in names}
        owner.call(201, "PUT", f"/definitions/t{i}", {"extends": parents, "columns": columns})
    datasets = [f"busy{i}" for i in range(1_000)]
    column = {"type": "string", "nulls": 0, "values": values[:10]}
    profile = {"rows": 10, "columns": {name: column for name in names}}
    add_datasets(owner, datasets, lambda dataset: {"extends": ["t999"], "max_rows": 2 * len(dataset)}, profile)

    is_done = threading.Event()

    def keep_posting():
        for i in itertools.count():
            dataset = datasets[i % len(datasets)]
            owner.call(201, "PUT", f"/datasets/{dataset}/versions/n{i}", profile)
            assert owner.call(200, "GET", f"/datasets/{dataset}/verdict")["passed"]
            if is_done.wait(0.02):
                return

    def timed(*request):
        began = time.monotonic()
        reply = owner.call(*request)
        assert time.monotonic() - began < 2
        return reply

    with ThreadPoolExecutor() as pool:
        posting = pool.submit(keep_posting)
        try:
            for _ in range(3):
                preview = timed(200, "POST", "/definitions/t0/preview", root(values[1:]), "preview")
                refused = timed(409, "PUT", "/definitions/t0?safe=true", root(values[1:]), "refuse")
                assert preview["broken"] == refused["broken"] == 1_000
                timed(200, "PUT", "/definitions/t0?safe=true", root(values[:10]), "save safely")
                timed(200, "POST", "/definitions/t0/undo?safe=true", None, "undo safely")
        finally:
            is_done.set()
        posting.result()


with new_server() as server:
    long_lists(server)
    busy_heirs(server)
