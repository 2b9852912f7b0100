#!/usr/bin/env python3
"""Sends the built server the largest inputs that its limits allow, and prints how long each took."""
import itertools
import random
import string
import time

from client import Account, compact, new_server

MIB = 1 << 20


def wide_profile(server):
    """Every column of an 8 MiB profile breaks three rules."""
    owner = Account(server, "wide")
    names = [f"c{i}" for i in range(180_000)]
    rules = {"type": "a", "nullable": False, "allowed": []}
    parents = []
    for first in range(0, len(names), 18_000):
        parents.append(f"wide{first}")
        columns = {name: rules for name in names[first : first + 18_000]}
        owner.call(201, "PUT", f"/definitions/{parents[-1]}", {"columns": columns})
    owner.call(201, "PUT", "/datasets/wide/contract", {"extends": parents})

    profile = {"rows": 2, "columns": {name: {"type": "b", "nulls": 1, "values": [""]} for name in names}}
    assert len(compact(profile)) > 7.5 * MIB
    path = "/datasets/wide/versions/v1"
    owner.call(201, "PUT", path, profile, "post a wide profile")
    owner.call(200, "PUT", path, profile, "post it again")
    assert owner.call(200, "GET", path, label="read it back") == profile
    for label in ["check it", "ask again"]:
        assert len(owner.call(200, "GET", f"{path}/verdict", label=label)["violations"]) == 3 * len(names)
    assert "See all 540,000" in owner.call(200, "GET", "/?dataset=wide", label="show it on the page")
    mended = owner.call(200, "POST", "/datasets/wide/contract/preview", {}, "preview lifting every rule")
    assert mended["changes"][0]["removed_count"] == 3 * len(names)
    owner.call(200, "PUT", "/datasets/wide/contract?safe=true", {}, "save that safely")
    refused = owner.call(409, "PUT", "/datasets/wide/contract?safe=true", {"extends": parents}, "refuse the old text")
    assert refused["changes"][0]["added_count"] == 3 * len(names)
    assert owner.call(409, "POST", "/datasets/wide/contract/undo?safe=true", label="refuse a safe undo") == refused
    owner.call(204, "DELETE", path, label="delete it")


def reordered_repeat(server):
    """A profile with about as many distinct values as can fit is posted again in another order."""
    owner = Account(server, "again")
    owner.call(201, "PUT", "/datasets/again/contract", {})
    characters = [chr(code) for code in range(32, 127) if chr(code) not in '"\\']
    texts = ("".join(text) for size in (3, 4) for text in itertools.product(characters, repeat=size))
    values = list(itertools.islice(texts, 1_313_000))
    profile = {"rows": len(values), "columns": {"c": {"type": "t", "nulls": 0, "values": values}}}
    owner.call(201, "PUT", "/datasets/again/versions/v1", profile)
    values.reverse()
    owner.call(200, "PUT", "/datasets/again/versions/v1", profile, "repeat 1.3 million values, reversed")


def many_columns(server):
    """A contract inherits a whole quota of columns, and all of them are missing."""
    owner = Account(server, "many")
    parents = [f"many{i}" for i in range(16)]
    names = map("".join, itertools.product(string.ascii_letters, repeat=4))
    for parent in parents:
        columns = {next(names): {} for _ in range(104_000)}
        owner.call(201, "PUT", f"/definitions/{parent}", {"columns": columns})
    owner.call(201, "PUT", "/datasets/many/contract", {"extends": parents})
    owner.call(201, "PUT", "/datasets/many/versions/v1", {"rows": 0, "columns": {}})
    resolved = owner.call(200, "GET", "/datasets/many/contract/resolved", label="resolve 16 MiB of columns")
    verdict = owner.call(200, "GET", "/datasets/many/verdict", label="check against them")
    assert len(verdict["violations"]) == len(resolved["contract"]["columns"]) == 16 * 104_000
    edit = {"columns": {next(names): {} for _ in range(104_000)}}
    change = owner.call(200, "POST", "/definitions/many0/preview", edit, "preview 1 MiB of others")["changes"][0]
    assert change["added_count"] == change["removed_count"] == 104_000
    owner.call(200, "PUT", "/definitions/many0?safe=true", edit, "save them safely")
    owner.call(200, "POST", "/definitions/many0/undo?safe=true", label="undo that safely")


def full_page(server):
    """Each of the page's 100 datasets has 100 violations, which quote two of the longest types."""
    owner = Account(server, "full")
    names = [f"c{i}" for i in range(100)]
    owner.call(201, "PUT", "/definitions/long", {"columns": {name: {"type": "<" * 10_000} for name in names}})
    profile = {"rows": 0, "columns": {name: {"type": ">" * 10_000, "nulls": 0} for name in names}}
    datasets = [f"full{i}" for i in range(100)]
    for dataset in datasets:
        owner.call(201, "PUT", f"/datasets/{dataset}/contract", {"extends": ["long"]})
        owner.call(201, "PUT", f"/datasets/{dataset}/versions/v1", profile)
    path = "/?" + "&".join(f"dataset={dataset}" for dataset in datasets)
    for label in ["show a full page", "show it again"]:
        assert owner.call(200, "GET", path, label=label).count("has 100 violations") == 100


def tangled_contract(server):
    """1,000 definitions share ancestors in random orders, and 100,000 of their settings compete."""
    owner = Account(server, "tangled")
    draw = random.Random(0)
    bodies = []
    for i in range(1_000):
        parents = draw.sample(range(max(i - 50, 0), i), min(i, 4))
        columns = {f"c{n}": {"type": f"t{i}"} for n in draw.sample(range(10_000), 100)}
        bodies.append((parents, columns))
        owner.call(201, "PUT", f"/definitions/t{i}", {"extends": [f"t{j}" for j in parents], "columns": columns})
    bodies.append((draw.sample(range(950, 1_000), 50), {}))
    owner.call(201, "PUT", "/datasets/tangled/contract", {"extends": [f"t{j}" for j in bodies[-1][0]]})
    owner.call(201, "PUT", "/datasets/tangled/versions/v1", {"rows": 0, "columns": {}})
    began = time.monotonic()
    owner.call(200, "GET", "/datasets/tangled/verdict", label="check against 1,000 tangled definitions")
    assert time.monotonic() - began < 1

    # README.md's rule, for some of the columns. A lineage has a bit for each definition in it.
    resolved = owner.call(200, "GET", "/datasets/tangled/contract/resolved")["contract"]["columns"]
    for column in draw.sample(sorted(resolved), 200):
        offers, lineages = [], []
        for i, (parents, columns) in enumerate(bodies):
            writer, earlier = None, 0
            for parent in parents:
                if offers[parent] is not None and not earlier >> offers[parent] & 1:
                    writer = offers[parent]
                earlier |= lineages[parent]
            offers.append(i if column in columns else writer)
            lineages.append(earlier | 1 << i)
        assert resolved[column]["type"] == f"t{offers[-1]}"


with new_server() as server:
    wide_profile(server)
    reordered_repeat(server)
    many_columns(server)
    full_page(server)
    tangled_contract(server)
