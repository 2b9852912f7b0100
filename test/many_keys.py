#!/usr/bin/env python3
"""Makes as many keys as an account may have, on the built server."""
from client import Account, at_once, new_server


def make_key(account, dataset):
    return account.send("POST", f"/datasets/{dataset}/keys", {"label": "nightly"})


def make_keys(account, dataset, count):
    assert [make_key(account, dataset).status for _ in range(count)] == [201] * count


def expect_refusal(account, dataset):
    refused = make_key(account, dataset)
    assert refused.status == 409 and "20,000" in refused.text, f"{refused.status} {refused.text}"


def keys_of(account, dataset):
    return [key["id"] for key in account.call(200, "GET", f"/datasets/{dataset}/keys")["keys"]]


with new_server("1G") as server:
    ann, bo = Account(server, "ann"), Account(server, "bo")
    datasets = [f"d{i}" for i in range(201)]
    for dataset in datasets:
        ann.call(201, "PUT", f"/datasets/{dataset}/contract", {})
    at_once(lambda dataset: make_keys(ann, dataset, 100), datasets[:200])
    expect_refusal(ann, "d200")
    server.kill_and_start()
    expect_refusal(ann, "d200")
    bo.call(201, "PUT", "/datasets/other/contract", {})
    make_keys(bo, "other", 1)

    ann.call(204, "DELETE", f"/datasets/d0/keys/{keys_of(ann, 'd0')[0]}")
    make_keys(ann, "d200", 1)
    expect_refusal(ann, "d200")

    ann.call(204, "DELETE", "/datasets/d1")
    make_keys(ann, "d200", 99)
    make_keys(ann, "d0", 1)
    ann.call(201, "PUT", "/datasets/d1/contract", {})
    expect_refusal(ann, "d1")
