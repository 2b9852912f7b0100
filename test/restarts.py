#!/usr/bin/env python3
"""Fills small built servers with texts of drawn shapes, or with versions, and starts them again.

Whatever filled one, it has to serve all that it acknowledged. Texts also have to leave it room to
read a large profile and to take small ones. SEED draws other shapes.
"""
import os
import random

from client import EMPTY_PROFILE, Account, fill_with_texts, new_server

draw = random.Random(int(os.environ.get("SEED", 0)))

LARGE_PROFILE = {"rows": 1, "columns": {f"c{i}": {"type": "t", "nulls": 0} for i in range(20_000)}}


def awkward_count():
    """A collection that doubles as it grows has the most room to spare just past a power of two."""
    return 2 ** draw.randrange(7, 13) + draw.randrange(1, 9)


def columns(count, settings):
    return {"columns": {f"c{i}": settings for i in range(count)}}


# Each grows one of the collections that a text has.
TEXTS = [
    columns(awkward_count(), {}),
    columns(awkward_count(), {"type": "t" * draw.randrange(1, 40), "nullable": False}),
    columns(draw.randrange(1, 9), {"allowed": ["v" * draw.randrange(3)] * awkward_count()}),
    columns(awkward_count(), {"allowed": ["v"] * draw.choice([1, 3, 5, 9])}),
    {"extends": ["e"] * 8 * awkward_count()},
]


def set_up(server):
    other = Account(server, "other")
    other.call(201, "PUT", "/definitions/e", {})
    other.call(201, "PUT", "/datasets/other/contract", {})
    other.call(201, "PUT", "/datasets/other/versions/large", LARGE_PROFILE)
    return other


def restart(server):
    draw.choice([server.kill_and_start, server.stop_and_start])()


def expect_room(other, round):
    assert other.call(200, "GET", "/datasets/other/versions/large") == LARGE_PROFILE
    assert other.call(200, "GET", "/datasets/other/versions/large/verdict")["passed"]
    for i in range(50):
        other.call(201, "PUT", f"/datasets/other/versions/v{round}-{i}", EMPTY_PROFILE)


for body in TEXTS:
    with new_server("256M") as server:
        other = set_up(server)
        saved = [(account, path) for account, paths in fill_with_texts(server, body, callers=2) for path in paths]
        expect_room(other, 1)
        restart(server)
        other.expect_texts([path for _, path in saved], body)
        expect_room(other, 2)

        # An owner can make room by shortening a text, or by deleting one.
        (owner, first), (_, second) = saved[:2]
        owner.call(200, "PUT", f"{first}?safe=true", body)
        owner.call(200, "PUT", first, {})
        owner.call(204, "DELETE", second)

with new_server("96M") as server:
    owner, dataset = Account(server, "owner"), f"/datasets/{'d' * 200}"
    owner.call(201, "PUT", f"{dataset}/contract", {})
    saved, refusals = owner.put_until_refused(f"{dataset}/versions/{'v' * 190}{{}}", EMPTY_PROFILE)
    assert refusals == {507}, refusals
    restart(server)
    for path in saved:
        assert owner.call(200, "GET", path) == EMPTY_PROFILE
    owner.call(204, "DELETE", saved[0])
