# Contract Verdict Service

An HTTP service that says whether a version of a dataset meets its contract. Teams write contracts that extend shared definitions, pipelines post a profile of each version and ask for its verdict, and consumers watch a live page. Verdicts are cached until the contract, or anything that it inherits, is edited.

## Running it

    stet build
    tmp/main

It listens on `HOST` and `PORT` (127.0.0.1 and 8080), and keeps its data in the folder `DATA` (./data). Anyone who can reach it can sign up and read every verdict, so keep it on a private network.

Sign up, save a shared definition and a contract, and make a key for the pipeline:

    URL=http://127.0.0.1:8080
    curl $URL/join -c cookies --json '{"name": "sales", "password": "a long password"}'
    curl $URL/definitions/customer-id -b cookies -X PUT --json '{
      "columns": {"customer_id": {"type": "string", "nullable": false}}}'
    curl $URL/datasets/orders/contract -b cookies -X PUT --json '{
      "extends": ["customer-id"], "min_rows": 1,
      "columns": {"status": {"allowed": ["new", "paid"]}}}'
    KEY=$(curl -s $URL/datasets/orders/keys -b cookies --json '{"label": "nightly"}' | jq -r .key)

As the pipeline, post a profile and ask for the verdict:

    curl $URL/datasets/orders/versions/2027-01-07 -H "Authorization: Bearer $KEY" -X PUT --json '{
      "rows": 120, "columns": {
        "customer_id": {"type": "string", "nulls": 2},
        "status": {"type": "string", "nulls": 0, "values": ["new", "lost"]}}}'
    curl $URL/datasets/orders/versions/2027-01-07/verdict -H "Authorization: Bearer $KEY"

```json
{"dataset": "orders", "version": "2027-01-07", "passed": false, "violations": [
  {"column": "customer_id", "rule": "nullable", "message": "has 2 nulls, but isn't nullable"},
  {"column": "status", "rule": "allowed", "message": "has 1 value that isn't allowed: \"lost\""}],
 "resolution": 2, "posted_at": "…", "checked_at": "…"}
```

`resolution` rises with each edit to the contract or its ancestors. To watch the latest verdicts, open <http://127.0.0.1:8080/?dataset=orders>.

## Contracts and profiles

A contract and a shared definition have the same fields, which are all optional. A setting that's left out is inherited, and `null` lifts an inherited one. For `nullable`, `true` does that.

| Field | Rule |
|-|-|
| `extends` | The shared definitions to inherit from. Each applies once, after its own parents, from left to right |
| `min_rows`, `max_rows` | Inclusive bounds on the count of rows. Their violations have a null `column` |
| `columns.NAME` | The column has to be `present` |
| `columns.NAME.type` | The profile's type has to be exactly this text |
| `columns.NAME.nullable` | If it's false, the column can't have nulls |
| `columns.NAME.allowed` | Every value but null has to be one of these strings |

A profile has `rows`, and for each column its `type`, its count of `nulls` and, if the contract limits them, all of its distinct `values` as strings.

## Routes

| Route | Who | What |
|-|-|-|
| `POST /join`, `/login`, `/logout` | Anyone | Start or end a session, which is a cookie |
| `GET /definitions`, `/datasets` | Members | List names. Page with `limit`, and `from` set to the last reply's `next` |
| `GET /definitions/NAME`, `/datasets/D/contract` | Members | Show it as it was written, with its owner |
| `PUT /definitions/NAME`, `/datasets/D/contract` | Its owner, who is whoever saved it first | Save it. A cycle gets 409, with `"cycle": ["a", "b", "a"]` |
| `DELETE /definitions/NAME`, `/datasets/D` | Its owner | Delete a definition that nothing extends, or a dataset that has no versions |
| `GET /datasets/D/contract/resolved` | Members | Show the resolved rules, and what they inherit from |
| `GET`, `POST /datasets/D/keys`, `DELETE /datasets/D/keys/ID` | Its owner | Manage pipelines' keys. Ten minutes after logging in, `POST` also needs `password` |
| `PUT /datasets/D/versions/V` | Its owner or its keys | Post a profile. The same one again gets 200, and a different one 409 |
| `GET /datasets/D/versions`, `/datasets/D/versions/V` | Members | List versions, newest first, or show a profile |
| `DELETE /datasets/D/versions/V` | Its owner | Delete a version |
| `GET /datasets/D/versions/V/verdict`, `/datasets/D/verdict` | Members or any key | Get the verdict on that version, or on the latest |
| `GET /?dataset=A&dataset=B`, `/events?dataset=…` | Members | The live page, and the server-sent events that refresh it |
| `GET /healthz` | Anyone | Readiness |

An error is `{"error": CODE, "message": TEXT}`.

## What's proved

- Given a resolved contract and a profile, a verdict passes exactly when every rule holds, and lists each violated rule once, with its column, and nothing else. The wording of its messages is only tested.
- Given a contract's layers in order, each resolved setting comes from the last layer that sets it.
- The order of a contract's ancestors has every one of them, once, and after its own parents. A cycle that's named is a real one, from a name back to itself. It's only tested that a sound chain is accepted, that its order has nothing else, that unrelated parents go from left to right, and that the routes use it to build the layers and to refuse each cycle.
- No route lets anyone but its owner change a definition or a contract, edits a stored version or profile, or deletes a dataset that has versions.
- Every edit to a definition or a contract gets a higher revision than all earlier ones.

These rely on the server library's store and sign-in.

## What's checked at run time, or only tested

- That no stale verdict is returned isn't proved as a whole. The cache's key is the revision of every layer, along with the profile's id, and each call checks those revisions again before it answers. That's tested against a model with no cache, and under races, crashes and disk faults.
- Every change is checked for the quotas, and that only a dataset's owner or keys post its versions.
- Keys, the page's markup and its events are tested on a simulated server. test/largest.py sends the built one an 8 MiB profile, a chain of 10,000 definitions and a contract of 1.6 million columns.
- The page's script, src/dashboard.js, has no test, and hasn't been run in a browser.
