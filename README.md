# Contract Verdict Service

This HTTP service tells you whether a version of a dataset meets its contract, so that bad data is noticed before anyone depends on it.

A team writes a *contract* for each dataset that it publishes, which gives the columns, their types, their allowed values and the bounds on the count of rows. A contract can extend shared *definitions*, such as a standard customer id. When a pipeline produces a version of the dataset, it posts a *profile* of that version's columns and statistics, and asks for the *verdict*, which lists every rule that the version violates. Consumers watch the verdicts on a live page. A verdict is cached until its contract, or anything that the contract inherits, is changed.

## Getting a first verdict

Build the server and start it. It listens on 127.0.0.1:8080, and keeps its data in ./data.

    stet build
    tmp/main

Run the rest in another terminal, with `jq` and curl 7.82 or later. First sign up as a team, save a shared definition and a contract, and make a key for the pipeline:

    URL=http://127.0.0.1:8080
    curl $URL/join -c cookies --json '{"name": "sales", "password": "a long password"}'
    curl $URL/definitions/customer-id -b cookies -X PUT --json '{
      "columns": {"customer_id": {"type": "string", "nullable": false}}}'
    curl $URL/datasets/orders/contract -b cookies -X PUT --json '{
      "extends": ["customer-id"], "min_rows": 1,
      "columns": {"status": {"allowed": ["new", "paid"]}}}'
    KEY=$(curl -s $URL/datasets/orders/keys -b cookies --json '{"label": "nightly"}' | jq -r .key)

As the pipeline, post a profile and ask for the verdict:

    curl $URL/datasets/orders/versions/2027-01-07 -H "Authorization: Bearer $KEY" -X PUT --json '{
      "rows": 120, "columns": {
        "customer_id": {"type": "string", "nulls": 2},
        "status": {"type": "string", "nulls": 0, "values": ["new", "lost"]}}}'
    curl $URL/datasets/orders/versions/2027-01-07/verdict -H "Authorization: Bearer $KEY"

The version fails one rule that the contract inherits, and one of its own:

```json
{"dataset": "orders", "version": "2027-01-07", "passed": false, "violations": [
  {"column": "customer_id", "rule": "nullable", "message": "has 2 nulls, but isn't nullable"},
  {"column": "status", "rule": "allowed", "message": "has 1 value that isn't allowed: \"lost\""}],
 "resolution": 2, "posted_at": "…", "checked_at": "…"}
```

`resolution` is a number that rises with each save of the contract or its ancestors. To watch the dataset, open <http://127.0.0.1:8080/?dataset=orders> and log in as `sales`.

### The latest version

The page, `/datasets/orders/verdict`, previews and safe saves all go by a dataset's *latest* version. That's the one that was first posted most recently, whatever its name. So a backfill becomes the latest version: if you now post `2026-01-01` and it passes, the dataset shows as passed, though `2027-01-07` still fails. Posting a version again doesn't make it the latest, and deleting the latest gives that place back to the one before it. To be sure of a particular version, ask for its verdict by name, as above.

## Contracts and profiles

A contract and a shared definition have the same fields, which are all optional. A setting that's left out is inherited, and `null` lifts an inherited one. For `nullable`, `true` does that.

| Field | Rule |
|-|-|
| `extends` | The shared definitions to inherit from. Later ones win, by the rule below |
| `min_rows`, `max_rows` | Inclusive bounds on the count of rows. Their violations have a null `column` |
| `columns.NAME` | The column has to be `present` |
| `columns.NAME.type` | The profile's type has to be exactly this text |
| `columns.NAME.nullable` | If it's false, the column can't have nulls |
| `columns.NAME.allowed` | Every value but null has to be one of these strings |

Contracts and definitions are both resolved as follows, for each setting by itself: `min_rows`, `max_rows`, and each column's `type`, `nullable` and `allowed`.

1. Its own setting wins.
2. Otherwise each parent in `extends` offers the setting that it has when it's resolved by itself. The offer's *writer* is the definition that spells that setting out. A `null` that lifts a rule is a setting like any other.
3. Going from left to right, a later parent's offer replaces an earlier one, unless its writer is one of the earlier parents or an ancestor of one. Then it's ignored.

So a setting that lost inside a parent never comes back through that parent. If `standard` extends `[lenient, strict]`, then `[strict, standard]` and `[standard, lenient]` both get `strict`'s setting.

Where two parents rank the same definitions in opposite orders, no answer suits both, and the rule still decides. If `reversed` extends `[strict, lenient]`, then `[standard, reversed]` gets `strict`'s setting, and `[reversed, standard]` gets `lenient`'s. `/datasets/D/contract/resolved` shows what a contract got.

A profile has `rows`, and for each column its `type`, its count of `nulls` and, if the contract limits them, all of its distinct `values` as strings.

## Before you edit

Any member can ask who inherits a definition, and preview an edit with the body that would save it. Say that the pipeline has since posted a version that passes:

    curl $URL/datasets/orders/versions/2027-01-08 -H "Authorization: Bearer $KEY" -X PUT --json '{
      "rows": 120, "columns": {
        "customer_id": {"type": "string", "nulls": 0},
        "status": {"type": "string", "nulls": 0, "values": ["new"]}}}'
    curl "$URL/datasets?inherits=customer-id" -b cookies
    EDIT='{"columns": {"customer_id": {"type": "uuid", "nullable": false}}}'
    curl $URL/definitions/customer-id/preview -b cookies --json "$EDIT"

```json
{"reached": 1, "changed": 1, "broken": 1, "changes": [
  {"dataset": "orders", "owner": "sales", "version": "2027-01-08",
   "passed_before": true, "passed_after": false,
   "added": [{"column": "customer_id", "rule": "type", "message": "has type string, but has to be uuid"}],
   "added_count": 1, "removed": [], "removed_count": 0}]}
```

A definition's edit *reaches* each dataset that inherits it, and a contract's reaches its own. The latest version of each is judged with the edit and without it. `changed` counts the datasets for which a violation is added or removed, going by its column and rule, and `broken` counts those that go from passed to failed. `changes` lists the broken datasets by name, and then the others. It stops at 1,000, and `added` and `removed` at 20, but every count is of the whole.

To save the edit only if it breaks nothing, add `?safe=true`:

    curl "$URL/definitions/customer-id?safe=true" -b cookies -X PUT --json "$EDIT"

```json
{"error": "would_break", "message": "this edit would break 1 dataset, so it wasn't saved",
 "reached": 1, "changed": 1, "broken": 1, "changes": […]}
```

That's a 409. A dataset that already fails never blocks a safe save, and with `safe=false` or no `safe`, the owner can force the edit. Any other query gets 400. If a reached dataset is too large or tangled to check, the request gets 507 or 504, and if other edits or new versions keep a safe save from being settled, it gets 503. None of those saves anything. A save of the text that's already there needs no check, and disturbs nobody else's, so a deploy can safely save all of its definitions at once.

For 1,000 datasets of 50 columns, a preview or a safe save takes about a tenth of a second. It takes longer as their profiles and lists of allowed values grow, and passes two seconds at about 40,000 allowed values in each contract. Ancestors are resolved once for each different `extends`, so it's also slower if every dataset has thousands of them and parents of its own.

## Undoing an edit

If a forced edit turns out wrong, its owner can take it back:

    curl $URL/definitions/customer-id -b cookies -X PUT --json "$EDIT"
    curl $URL/definitions/customer-id/undo -b cookies -X POST

```json
{"name": "customer-id"}
```

`customer_id` is a string again, `orders` passes, and open pages follow. For a contract, it's `POST /datasets/orders/contract/undo`, which leaves the dataset's versions and keys alone.

The *text* of a definition or a contract is the `definition` that `GET` shows, and a *change* is a save that alters it. An undo puts back the text from before the last change. So saving the same text again doesn't cost the undo. There's one step back and no redo: if nothing has been changed, or the last change has been undone, the reply is 409 `nothing_to_undo`. What was saved by a build that had no undo has nothing to undo until its next change.

An undo takes `?safe=true` as a save does. Like a save, it gets 409 if the text would close a cycle, extend a definition that has since been deleted, or go over a quota. It also gets 409 `unknown_definition` if a deleted parent's name now belongs to a stranger, which is any account but your own and the one that owned it when the text was replaced. A refused undo changes nothing, and can be tried again. The earlier text is kept on disk, counts toward no quota until it's put back, and is forgotten when the definition or the dataset is deleted.

## Routes

A *member* is anyone who has signed up and is logged in.

| Route | Who | What |
|-|-|-|
| `POST /join`, `/login`, `/logout` | Anyone | Start or end a session, which is a cookie |
| `GET /definitions`, `/datasets` | Members | List names. Page with `limit`, and `from` set to the last reply's `next`. `inherits=NAME` lists just those that inherit that definition, at any depth |
| `GET /definitions/NAME`, `/datasets/D/contract` | Members | Show it as it was written, with its owner |
| `PUT /definitions/NAME`, `/datasets/D/contract` | Its owner, who is whoever saved it first | Save it. A cycle gets 409, with `"cycle": ["a", "b", "a"]`. With `?safe=true`, so does an edit that would break a dataset |
| `POST /definitions/NAME/preview`, `/datasets/D/contract/preview` | Members | Say what saving this body would change, and save nothing |
| `POST /definitions/NAME/undo`, `/datasets/D/contract/undo` | Its owner | Put back the text from before its last change. It takes `?safe=true` too |
| `DELETE /definitions/NAME`, `/datasets/D` | Its owner | Delete a definition that nothing extends, or a dataset that has no versions |
| `GET /datasets/D/contract/resolved` | Members | Show the resolved rules, and what they inherit from |
| `GET`, `POST /datasets/D/keys`, `DELETE /datasets/D/keys/ID` | Its owner | Manage pipelines' keys. Ten minutes after logging in, `POST` also needs `password` |
| `PUT /datasets/D/versions/V` | Its owner or its keys | Post a profile. The same one again gets 200, whatever the order of its columns and values, and a different one 409 |
| `GET /datasets/D/versions`, `/datasets/D/versions/V` | Members | List versions, newest first, or show a profile |
| `DELETE /datasets/D/versions/V` | Its owner | Delete a version |
| `GET /datasets/D/versions/V/verdict`, `/datasets/D/verdict` | Members or any key | Get the verdict on that version, or on the latest |
| `GET /?dataset=A&dataset=B`, `/events?dataset=…` | Members | The live page, and the server-sent events that refresh it |
| `GET /healthz` | Anyone | Readiness |

An error is `{"error": CODE, "message": TEXT}`.

## Running it for others

Anyone who can reach the server can sign up, take any unused name, and read every definition, contract, verdict and profile, with the values in it. So keep it on a private network.

Its settings are environment variables. `HOST` and `PORT` say where it listens, and `DATA` names the folder for its data.

### Under a host name

A request for a name such as `verdicts.corp.example` gets 421 unless that name is in `HOSTS`, which is a list with commas between its names. With that `HOSTS`, the server won't start until `STET_BEHIND_PROXY` is set too, since it has to know whether its session cookies will be encrypted. Behind a proxy on the same machine that handles TLS, start it like this:

    HOSTS=verdicts.corp.example STET_BEHIND_PROXY=https tmp/main

Have the proxy pass on the `Host` header and add `X-Forwarded-For`. Set `STET_BEHIND_PROXY` to `http` if browsers reach the proxy without TLS, or to `none` if there's no proxy. With either of those, passwords, cookies and keys cross the network unencrypted. If other machines connect to the server directly, also set `HOST` to an address that they can reach.

### Memory

Set `STET_MEMORY` to the memory that it may use, as in `STET_MEMORY=1G`. It starts again in the memory that it ran in. Allow 100 MB, and then:

| For each | Allow |
|-|-|
| Account that fills its quotas of definitions and contracts with ordinary typed columns | 300 MB, so 1 GB holds three |
| Account that fills them with the shortest columns, which take the most | 1 GB |
| 100,000 versions | 50 MB, or 300 MB with the longest names |
| 20,000 keys, which is an account's quota | 40 MB |

Once two thirds of the memory is in use, a save or an undo that adds a text or makes one longer gets 507. The rest is for profiles, verdicts and logins. At three quarters, postings and keys get 507 too, and a read that needs more than a hundredth of the memory can get 503 or 507. Deleting makes room. A folder that an earlier build filled still opens in the memory that it had, but takes no more text until it has more, or some is deleted. Going back to an earlier build takes a backup.

## What's proved

`stet prove` proves the following for every input. The proofs cover the code between reading a request and making its reply. They trust the server library to sign callers in, to return from its cache what was put under a key, and to give the store's latest data and discard a refused write. What's proved of stored data holds from an empty store on, and data that an earlier build saved isn't checked at startup. The next section says what each group leaves to tests.

**Verdicts**
- Given a resolved contract and a profile, a verdict passes exactly when every rule holds. It lists each violated rule once, with its column, and nothing else.
- Cutting a verdict short for the page keeps its result, its count of violations and its first ones.
- If a repeated profile is taken to be the same as the stored one, the two break the same rules of any contract.

**Inheritance**
- A contract is resolved from itself and all of its ancestors, and from nothing else. It needs just the columns that those name.
- A resolved contract's `inherits` has each ancestor once, after its own parents.
- Each resolved setting is the one that the three steps above give, however the parents are tangled. So a contract's own settings always win, and any other is one that a direct parent has.
- No route can leave a cycle among the definitions, or a definition or a contract whose parent is missing.
- The check on a definition's parents refuses an edit only for a cycle or a missing parent, and a cycle that it names is a real one.
- Gathering a stored contract's ancestors never panics.

**No stale verdict**
- Two requests share a cached verdict only if they have the same resolved contract and the same profile, whatever happened between them.
- A verdict is looked up under its own key, and worked out from that contract and that profile.
- A contract can be edited while its verdict is being worked out. So once a route has a verdict, cached or new, it looks at the stored contract again. It returns the verdict only if neither the contract nor anything that it inherits has been changed or deleted since that work began, and that look fails for no other reason. An edit can still be saved while the reply is on its way.
- A preview never uses the cache.

**Previews and safe saves**
- No dataset that inherits an edited definition is missed, and every other keeps the same contract and ancestors.
- A preview judges each reached dataset that has a version, all at the same moment, by the rules above. For each, it finds just the violations that the edit adds or removes, lists up to 20 of either, and counts them all.
- A safe save stores just its edit, and only if no latest version goes from passed to failed at the moment that it's saved.
- A safe save does most of its checking beforehand. What it reuses of that is still true, whatever was posted, deleted or edited in between.
- A save that's no change leaves every text as it was, and isn't marked as a change.

**Undo**
- No route changes a text without keeping the one that it replaced, unless it puts the kept one back and forgets it. A save of the same text leaves the kept one alone, and none outlasts its definition or its dataset.
- A safe undo puts back the text that's kept at the moment that it's saved, leaves nothing to undo, and alters no other text and no version. What's proved of a safe save holds of it too.
- A save records who owns each parent of the text that it replaces. A safe undo is made only if each recorded parent still has that owner, or belongs to the caller.
- A save or an undo that's refused for its owner or its parents stores nothing.

**Stored data**
- No route lets anyone but its owner change a definition or a contract, and none deletes a dataset that has versions.
- Each version has its profile. No route edits a version, or alters or removes its profile while it exists.

## What's only tested

**Requests and replies.** Only tests check that a request's JSON is read rightly, such as telling `null` from a setting that's left out, and that the reply is made rightly. The same goes for a route's acting on the names in its path, finding the latest version, and making each save or undo that it should.

**Verdicts.** The order and the wording of violations are only tested, and so is how many of them the page keeps. A profile is taken at its word, unless it contradicts its count of rows, and that refusal is only tested.

**Inheritance.** The order of the columns, and the rest of the order of `inherits`, are only tested. It isn't proved that resolving finishes, or that it never panics once the ancestors are gathered.

**The cache.** Only tests check that a verdict is cached once it's worked out, and is sent on with nothing altered but its `resolution`.

**Previews and safe saves.** Only tests check that `safe=true` leads to a safe save, that the checks which it reuses are the ones that it made, and that other writers don't wait for those checks. They also check that a save of the same text is never checked, and never makes another safe save check again. The count `reached`, the lists for `?inherits=`, and a preview's leaving no trace are only tested too.

**Undo.** Telling whether two texts are the same, as `GET` shows them, is only tested, and the rules for undo all rest on that. A plain undo uses the same proved steps as a safe one to find its text and to save it, but joining them is only tested. So it isn't proved that a plain undo can't be redone.

**Quotas and keys.** The server checks on every write that the quotas are kept, and that only a dataset's owner or keys post its versions. Keys, and keeping an account's count of them right, are only tested.

**The page, speed and memory.** The page and its events are only tested, and its script hasn't been run in a browser. How fast the server is, and that it starts again in the same memory, are only tested as well.

### The tests

`stet test` runs the server on a simulated network, disk and clock.

- Generated edits, undos, postings, deletions and crashes are compared with a model that has no cache. They have every kind of rule, the `null` that lifts one, and parents that share ancestors in different orders. Generated edits are also previewed and saved safely, and compared with the verdicts before and after them.
- Other tests have races, disk faults and an edit in the middle of a check. Some draw undos among three accounts that take each other's parents, or draw steps that add and revoke keys.
- One counts the steps that other writers would wait for during a safe save, with several shapes of contract.

`stet test --scripts` also runs the scripts in test/ against the built server. Those in slow/ are run by hand.

| Script | What it does |
|-|-|
| test/largest.py | It sends an 8 MiB profile, 1,000 tangled definitions, a contract of 1.6 million columns and a page of 100 datasets |
| test/deepest.py | It sends two chains of 10,000 definitions |
| test/many_heirs.py | It times previews and safe saves that reach 1,000 datasets, amid new versions |
| test/deploys.py | It safely saves 16 definitions at once |
| test/too_large.py, slow/too_tangled.py | They get the 507 and the 504 for a dataset that can't be checked |
| slow/tangled_save.py | It times other writers' waits during a slow safe save |
| test/earlier_texts.py | It leaves 660 MiB of earlier texts with a server of 512 MB, kills it, and puts some back |
| test/many_keys.py | It makes all the keys that an account may have |
| test/full_server.py, test/full_account.py | They restart a full server of 1 GB |
| test/restarts.py | It restarts smaller servers that it fills with texts of drawn shapes, or with versions |
| test/page.sh | It tests that the page's script never says "Live" over an old verdict, and recovers, in each order of four edits, replies, failures and silences. It uses Node.js with a stand-in for the page, and is skipped if there's no `nodejs` command |
