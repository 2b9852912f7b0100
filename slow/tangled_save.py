#!/usr/bin/env python3
"""Safely saves and undoes an edit that reaches one tangled dataset, while its versions keep coming.

Run it in an empty folder, with the built server's path in PROGRAM and a free port in PORT.
"""
import itertools
import pathlib
import sys
import threading
import time
from concurrent.futures import ThreadPoolExecutor

sys.path.append(str(pathlib.Path(__file__).resolve().parent.parent / "test"))
from client import EMPTY_PROFILE, Account, new_server


def add_tangle(member):
    """Each pair of 200 definitions disputes a column, and the verdict on `d` takes about 5 s."""
    names = [f"w{i}" for i in range(200)]
    member.call(201, "PUT", "/definitions/e", {})
    for i, name in enumerate(names):
        columns = {f"{min(i, j)}_{max(i, j)}": {"type": "t"} for j in range(200) if j != i}
        member.call(201, "PUT", f"/definitions/{name}", {"columns": columns})
    member.call(201, "PUT", "/definitions/up", {"extends": names})
    member.call(201, "PUT", "/definitions/down", {"extends": names[::-1]})
    member.call(201, "PUT", "/datasets/d/contract", {"extends": ["base", *["e"] * 150_000, "up", "down"]})
    member.call(201, "PUT", "/datasets/d/versions/first", EMPTY_PROFILE)


def longest_wait(work, is_done):
    longest = 0
    for i in itertools.count():
        began = time.monotonic()
        work(i)
        longest = max(longest, time.monotonic() - began)
        if is_done.wait(1):
            return longest


with new_server("1G") as server, ThreadPoolExecutor() as pool:
    platform, member, third, visitor = (Account(server, name) for name in ["platform", "member", "third", "visitor"])
    platform.call(201, "PUT", "/definitions/base", {})
    platform.call(200, "PUT", "/definitions/base", {"max_rows": 4})
    add_tangle(member)
    third.call(201, "PUT", "/datasets/own/contract", {})

    is_done = threading.Event()
    others = [
        pool.submit(longest_wait, work, is_done)
        for work in [
            lambda i: member.call(201, "PUT", f"/datasets/d/versions/v{i}", EMPTY_PROFILE),
            lambda i: third.call(201, "PUT", f"/datasets/own/versions/v{i}", EMPTY_PROFILE),
            lambda _: visitor.log_in(),
        ]
    ]
    try:
        for request in [("PUT", "/definitions/base?safe=true", {"max_rows": 5}), ("POST", "/definitions/base/undo?safe=true")]:
            before = platform.call(200, "GET", "/definitions/base")
            reply = platform.send(*request)
            print(reply.status, reply.text)
            assert reply.status in (200, 503, 504, 507)
            assert (platform.call(200, "GET", "/definitions/base") != before) == (reply.status == 200)
    finally:
        is_done.set()
        waits = [other.result() for other in others]
        print("the longest waits:", *(f"{wait:.3f} s" for wait in waits))
    assert max(waits) < 2
