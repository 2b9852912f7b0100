# Contract Verdict Service

An HTTP service that says whether a version of a dataset meets its contract. Teams write contracts that extend shared definitions, pipelines post a profile of each version and ask for its verdict, and consumers watch a live page. Verdicts are cached until the contract, or anything that it inherits, is changed.

## Running it

    stet build
    tmp/main

It listens on `HOST` and `PORT` (127.0.0.1 and 8080), and keeps its data in the folder `DATA` (./data). Anyone who can reach it can sign up and read every verdict and profile, with the values in it, so keep it on a private network.

Set `STET_MEMORY` to the memory that it may use, as in `STET_MEMORY=1G`. It starts again in the memory that it ran in. Allow 100 MB, and then:

| For each | Allow |
|-|-|
| Account that fills its quotas of definitions and contracts with ordinary typed columns | 300 MB, so 1 GB holds three |
| Account that fills them with the shortest columns, which take the most | 1 GB |
| 100,000 versions | 50 MB, or 300 MB with the longest names |
| 20,000 keys, which is an account's quota | 40 MB |

Once two thirds of the memory is in use, a save or an undo that adds a text or makes one longer gets 507. The rest is for profiles, verdicts and logins. At three quarters, postings and keys get 507 too, and a read that needs more than a hundredth of the memory can get 503 or 507. Deleting makes room. A folder that an earlier build filled still opens in the memory that it had, but takes no more text until it has more, or some is deleted. Going back to an earlier build takes a backup.

Sign up, save a shared definition and a contract, and make a key for the pipeline:

    URL=http://127.0.0.1:8080
    curl $URL/join -c cookies --json '{"name": "sales", "password": "a long password"}'
    curl $URL/definitions/customer-id -b cookies -X PUT --json '{
      "columns": {"customer_id": {"type": "string", "nullable": false}}}'
    curl $URL/datasets/orders/contract -b cookies -X PUT --json '{
      "extends": ["customer-id"], "min_rows": 1,
      "columns": {"status": {"allowed": ["new", "paid"]}}}'
    KEY=$(curl -s $URL/datasets/orders/keys -b cookies --json '{"label": "nightly"}' | jq -r .key)

As the pipeline, post a profile and ask for the verdict:

    curl $URL/datasets/orders/versions/2027-01-07 -H "Authorization: Bearer $KEY" -X PUT --json '{
      "rows": 120, "columns": {
        "customer_id": {"type": "string", "nulls": 2},
        "status": {"type": "string", "nulls": 0, "values": ["new", "lost"]}}}'
    curl $URL/datasets/orders/versions/2027-01-07/verdict -H "Authorization: Bearer $KEY"

```json
{"dataset": "orders", "version": "2027-01-07", "passed": false, "violations": [
  {"column": "customer_id", "rule": "nullable", "message": "has 2 nulls, but isn't nullable"},
  {"column": "status", "rule": "allowed", "message": "has 1 value that isn't allowed: \"lost\""}],
 "resolution": 2, "posted_at": "…", "checked_at": "…"}
```

`resolution` rises with each edit to the contract or its ancestors. To watch the latest verdicts, open <http://127.0.0.1:8080/?dataset=orders>.

## Before you edit

Any member can ask who inherits a definition, and preview an edit with the body that would save it. Say that the pipeline has since posted a version that passes:

    curl $URL/datasets/orders/versions/2027-01-08 -H "Authorization: Bearer $KEY" -X PUT --json '{
      "rows": 120, "columns": {
        "customer_id": {"type": "string", "nulls": 0},
        "status": {"type": "string", "nulls": 0, "values": ["new"]}}}'
    curl "$URL/datasets?inherits=customer-id" -b cookies
    EDIT='{"columns": {"customer_id": {"type": "uuid", "nullable": false}}}'
    curl $URL/definitions/customer-id/preview -b cookies --json "$EDIT"

```json
{"reached": 1, "changed": 1, "broken": 1, "changes": [
  {"dataset": "orders", "owner": "sales", "version": "2027-01-08",
   "passed_before": true, "passed_after": false,
   "added": [{"column": "customer_id", "rule": "type", "message": "has type string, but has to be uuid"}],
   "added_count": 1, "removed": [], "removed_count": 0}]}
```

A definition's edit *reaches* each dataset that inherits it, and a contract's reaches its own. The latest version of each is judged with the edit and without it. A dataset is *changed* if a violation is added or removed, going by its column and rule, and *broken* if it goes from passed to failed. `changes` has the broken datasets by name, and then the other changed ones. It stops at 1,000, and `added` and `removed` at 20, but every count is of the whole.

To save the edit only if it breaks nothing, add `?safe=true`:

    curl "$URL/definitions/customer-id?safe=true" -b cookies -X PUT --json "$EDIT"

```json
{"error": "would_break", "message": "this edit would break 1 dataset, so it wasn't saved",
 "reached": 1, "changed": 1, "broken": 1, "changes": […]}
```

That's a 409. A dataset that already fails never blocks a safe save, and with `safe=false` or no `safe`, the owner can force the edit. Any other query gets 400. If a reached dataset is too large or tangled to check, the request gets 507 or 504, and if other changes keep a safe save from being settled, it gets 503. None of those saves anything. A save of the text that's already there needs no check, and disturbs nobody else's, so a deploy can safely save all of its definitions at once.

For 1,000 datasets of 50 columns, either takes about a tenth of a second. It takes longer as their profiles and lists of allowed values grow, and passes two seconds at about 40,000 allowed values in each contract. Ancestors are resolved once for each different `extends`, so it's also slower if every dataset has thousands of them and parents of its own.

## Undoing an edit

If a forced edit turns out wrong, its owner can take it back:

    curl $URL/definitions/customer-id -b cookies -X PUT --json "$EDIT"
    curl $URL/definitions/customer-id/undo -b cookies -X POST

```json
{"name": "customer-id"}
```

`customer_id` is a string again, `orders` passes, and open pages follow. For a contract, it's `POST /datasets/orders/contract/undo`, which leaves the dataset's versions and keys alone.

An undo puts back the text from before the last *change*, which is a save that alters the `definition` that `GET` shows. So saving the same text again doesn't cost the undo. There's one step back and no redo: if nothing has been changed, or the last change has been undone, the reply is 409 `nothing_to_undo`. What was saved by a build that had no undo has nothing to undo until its next change.

An undo takes `?safe=true` as a save does. Like a save, it gets 409 if the text would close a cycle, extend a definition that has since been deleted, or go over a quota. It also gets 409 `unknown_definition` if a deleted parent's name now belongs to a stranger, which is any account but your own and the one that owned it when the text was replaced. A refused undo changes nothing, and can be tried again. The earlier text is kept on disk, counts toward no quota until it's put back, and is forgotten when the definition or the dataset is deleted.

## Contracts and profiles

A contract and a shared definition have the same fields, which are all optional. A setting that's left out is inherited, and `null` lifts an inherited one. For `nullable`, `true` does that.

| Field | Rule |
|-|-|
| `extends` | The shared definitions to inherit from. Later ones win, by the rule below |
| `min_rows`, `max_rows` | Inclusive bounds on the count of rows. Their violations have a null `column` |
| `columns.NAME` | The column has to be `present` |
| `columns.NAME.type` | The profile's type has to be exactly this text |
| `columns.NAME.nullable` | If it's false, the column can't have nulls |
| `columns.NAME.allowed` | Every value but null has to be one of these strings |

Contracts and definitions are both resolved as follows, for each setting by itself: `min_rows`, `max_rows`, and each column's `type`, `nullable` and `allowed`.

1. Its own setting wins.
2. Otherwise each parent in `extends` offers the setting that it has when it's resolved by itself. The offer's *writer* is the definition that spells that setting out. A `null` that lifts a rule is a setting like any other.
3. Going from left to right, a later parent's offer replaces an earlier one, unless its writer is one of the earlier parents or an ancestor of one. Then it's ignored.

So a setting that lost inside a parent never comes back through that parent. If `standard` extends `[lenient, strict]`, then `[strict, standard]` and `[standard, lenient]` both get `strict`'s setting.

Where two parents rank the same definitions in opposite orders, no answer suits both, and the rule still decides. If `reversed` extends `[strict, lenient]`, then `[standard, reversed]` gets `strict`'s setting, and `[reversed, standard]` gets `lenient`'s. `/datasets/D/contract/resolved` shows what a contract got.

A profile has `rows`, and for each column its `type`, its count of `nulls` and, if the contract limits them, all of its distinct `values` as strings.

## Routes

| Route | Who | What |
|-|-|-|
| `POST /join`, `/login`, `/logout` | Anyone | Start or end a session, which is a cookie |
| `GET /definitions`, `/datasets` | Members | List names. Page with `limit`, and `from` set to the last reply's `next`. `inherits=NAME` lists just those that inherit that definition, at any depth |
| `GET /definitions/NAME`, `/datasets/D/contract` | Members | Show it as it was written, with its owner |
| `PUT /definitions/NAME`, `/datasets/D/contract` | Its owner, who is whoever saved it first | Save it. A cycle gets 409, with `"cycle": ["a", "b", "a"]`. With `?safe=true`, so does an edit that would break a dataset |
| `POST /definitions/NAME/preview`, `/datasets/D/contract/preview` | Members | Say what saving this body would change, and save nothing |
| `POST /definitions/NAME/undo`, `/datasets/D/contract/undo` | Its owner | Put back the text from before its last change. It takes `?safe=true` too |
| `DELETE /definitions/NAME`, `/datasets/D` | Its owner | Delete a definition that nothing extends, or a dataset that has no versions |
| `GET /datasets/D/contract/resolved` | Members | Show the resolved rules, and what they inherit from |
| `GET`, `POST /datasets/D/keys`, `DELETE /datasets/D/keys/ID` | Its owner | Manage pipelines' keys. Ten minutes after logging in, `POST` also needs `password` |
| `PUT /datasets/D/versions/V` | Its owner or its keys | Post a profile. The same one again gets 200, whatever the order of its columns and values, and a different one 409 |
| `GET /datasets/D/versions`, `/datasets/D/versions/V` | Members | List versions, newest first, or show a profile |
| `DELETE /datasets/D/versions/V` | Its owner | Delete a version |
| `GET /datasets/D/versions/V/verdict`, `/datasets/D/verdict` | Members or any key | Get the verdict on that version, or on the latest |
| `GET /?dataset=A&dataset=B`, `/events?dataset=…` | Members | The live page, and the server-sent events that refresh it |
| `GET /healthz` | Anyone | Readiness |

An error is `{"error": CODE, "message": TEXT}`.

## What's proved

The proofs are of the code between a request and its reply. These are only tested, for all that follows:
- Reading a request's JSON, such as telling `null` from a setting that's left out, and making the reply.
- That a route acts on the names in its path, and finds the latest version.
- That a save or an undo which should be made is made.

The proofs also trust the server library: its sign-in, that its cache returns what was put under a key, and that its store gives the latest data and discards a refused change. What's proved of stored data holds from an empty store on, and data that an earlier build saved isn't checked at startup.

**Verdicts**
- Given a resolved contract and a profile, a verdict passes exactly when every rule holds, and lists each violated rule once, with its column, and nothing else. Their order and wording are only tested.
- Cutting a verdict short for the page keeps its result, its count of violations and its first ones. How many are kept is only tested.
- If a repeated profile is taken to be the same as the stored one, the two break the same rules of any contract.

**Inheritance**
- A contract is resolved from itself and all of its ancestors, and from nothing else. It needs just the columns that those name.
- `inherits` has each ancestor once, after its own parents. The rest of its order, and the order of the columns, are only tested.
- Each resolved setting is the one that the three steps above give, however the parents are tangled. So a contract's own settings always win, and any other is one that a direct parent has.
- No route can leave a cycle among the definitions, or a definition or a contract whose parent is missing.
- The check on a definition's parents refuses an edit only for a cycle or a missing parent, and a cycle that it names is a real one.
- Gathering a stored contract's ancestors never panics. That the rest of resolving doesn't, that it finishes, and how fast, are only tested.

**No stale verdict**
- Two requests share a cached verdict only if they have the same resolved contract and the same profile, whatever was changed between them.
- A verdict is looked up under its own key, and worked out from that contract and that profile. That it's then cached, and sent on with nothing altered but its `resolution`, is only tested.
- No route returns a verdict, cached or new, without a last look at its contract. That look passes exactly when neither the contract nor anything that it inherits has been changed or deleted since the check began. An edit can still be saved while the reply is on its way.
- A preview uses no cache and has no last look, since it describes one moment of its request.

**Previews and safe saves**
- No dataset that inherits an edited definition is missed, and every other keeps the same contract and ancestors.
- A preview judges each reached dataset that has a version, all at the same moment, by the rules above. For each, it finds just the violations that the edit adds or removes, lists up to 20 of either, and counts them all.
- A safe save stores just its edit, and only if no latest version goes from passed to failed at the moment that it's saved.
- A save that's no change leaves every text as it was, and isn't marked as a change. That it's never checked, and never makes another safe save check again, is only tested.
- A safe save does most of its checking beforehand. What it reuses of that is still true, whatever was posted, deleted or edited in between.
- It's only tested that `safe=true` leads to a safe save, and that the checks which it reuses are the ones that it made. So are the count `reached`, the lists for `?inherits=`, and that a preview leaves no trace.

**Undo**
- No route changes a text without keeping the one that it replaced, unless it puts the kept one back and forgets it. A save of the same text leaves the kept one alone, and none outlasts its definition or its dataset.
- A safe undo puts back the text that's kept at the moment that it's saved, leaves nothing to undo, and changes no other text and no version. What's proved of a safe save holds of it too.
- A save records who owns each parent of the text that it replaces. A safe undo is made only if each recorded parent still has that owner, or belongs to the caller.
- A plain undo uses the same proved steps to find that text and to save it, but joining them is only tested. So it isn't proved that a plain undo can't be redone.
- A save or an undo that's refused for its owner or its parents changes nothing.
- Telling whether two texts are the same, as `GET` shows them, is only tested. The rules for undo all rest on that.

**Stored data**
- No route lets anyone but its owner change a definition or a contract, or deletes a dataset that has versions.
- Each version has its profile, and no route edits a version, or changes or removes its profile while it exists.

## What's checked at run time, or only tested

- A profile is taken at its word. Refusing one that contradicts its count of rows is only tested.
- Every change is checked for the quotas, and that only a dataset's owner or keys post its versions. Keeping an account's count of keys right is only tested, with drawn steps and by test/many_keys.py.
- Generated edits, postings, deletions and crashes are run against a model that has no cache. It has every kind of rule, the `null` that lifts one, and parents that share ancestors in different orders. Other tests have races, disk faults and an edit in the middle of a check.
- Each generated edit is also previewed and saved safely, and compared with the verdicts before and after it. Races and crashes are tested on a simulated server. test/many_heirs.py times the built one on 1,000 datasets amid new versions, test/deploys.py saves 16 definitions at once, test/too_large.py gets its 507, and slow/too_tangled.py, which is run by hand, its 504.
- That other writers don't wait for a safe save's check is only tested. One test counts the steps that they'd wait for with several shapes of contract, and slow/tangled_save.py, which is run by hand, times their waits.
- Generated undos, plain and safe, are compared with the model too, and others race with saves, faults and each other, or are drawn among three accounts that take each other's parents. test/earlier_texts.py leaves the built server 660 MiB of earlier texts in 512 MB of memory, kills it, and puts some back.
- Starting again in the same memory is only tested. test/full_server.py and test/full_account.py restart a full server of 1 GB, and test/restarts.py smaller ones that it fills with texts of drawn shapes, or with versions.
- Keys, the page's markup, its use of the cache and its events are tested on a simulated server. test/largest.py sends the built one an 8 MiB profile, 1,000 tangled definitions, a contract of 1.6 million columns and a page of 100 datasets, and test/deepest.py two chains of 10,000 definitions.
- test/page.sh tests that the page's script doesn't say "Live" over an old verdict, and recovers, in each order of four edits, replies, failures and silences, and against the built server. It uses Node.js with a stand-in for the page, and is skipped if there's no `nodejs` command. The script hasn't been run in a browser.
