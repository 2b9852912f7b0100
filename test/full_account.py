#!/usr/bin/env python3
"""Kills a built server that has 1 GB, once one account has saved all that it can of small columns."""
import string

from client import EMPTY_PROFILE, Account, new_server

characters = string.ascii_letters + string.digits
short_names = [*characters, *(first + second for first in characters for second in characters)]

for names in [[f"c{i}" for i in range(260)], short_names[:260]]:
    with new_server("1G") as server:
        other, big = Account(server, "other"), Account(server, "big")
        other.call(201, "PUT", "/datasets/other/contract", {})
        body, saved = {"columns": {name: {} for name in names}}, []
        for pattern in ["/definitions/d{}", "/datasets/d{}/contract"]:
            paths, refusals = big.put_until_refused(pattern, body)
            assert refusals in ({409}, {507}), refusals
            saved += paths
        other.call(201, "PUT", "/datasets/other/versions/v1", EMPTY_PROFILE)

        server.kill_and_start()
        big.expect_texts(saved, body)
        assert other.call(200, "GET", "/datasets/other/versions/v1") == EMPTY_PROFILE
        other.call(201, "PUT", "/datasets/other/versions/v2", EMPTY_PROFILE)
