# Reviews

## 2027-01-07, of commit 800cc9a

### Bug: data that the server accepted keeps it from starting again

**Input.** Start with `STET_MEMORY=1G` and an empty `DATA`. As one account, save this body as 6,668 definitions and 6,668 contracts, which is its quota:

    {"columns": {"c0": {}, "c1": {}, …, "c259": {}}}

As a second account, go on saving it until a save gets 507, which is after 6,668 definitions and 166 contracts. Send SIGTERM, which exits with 0, and start it again with the same settings.

**Right answer.** It starts, and serves all that it had acknowledged. It was doing so in the same memory a moment before, and its quotas and its 507 are there to refuse what it can't hold.

**What it did.** It exited with 101 while opening its data, on each try: `there isn't enough memory left to copy its data (the process's limit is 1024 MB, with 1208 MB in use`. It failed at `1200M` too, and started at `1500M`. No data is lost, but nobody gets a verdict, and nothing can be deleted to make room, until it's given more memory.

Two more ways to it:
- **Ordinary contracts.** It's the same with 35 or 70 columns like `"column_7": {"type": "string"}`, saved by several accounts until the first 507. Both started at `1200M`. With 50 columns that also had `"nullable": false`, it started at `1G`.
- **One account, and no 507 as a warning.** Name the 260 columns with one or two characters each, and save 8,334 definitions and 8,334 contracts. The server holds 637 MB and still takes other teams' versions. After SIGTERM or SIGKILL it doesn't start. Anyone may sign up and do this. NOTES.md says that it takes four full accounts to fill 1 GB.

With just the first account of the input above (514 MB), it does restart. But then another team's smallest profile gets 507, and so does a sign-up, though there was room for 250 MB more before the restart.

### For the owner to decide

README.md or NOTES.md names each of these. I saw each happen, and each could hurt a user.

1. **A long shared list of values puts previews and `safe=true` out of reach.** Datasets extend `[zip, rows]`, where `zip` allows 41,000 postal codes, and each has a one-column profile. A preview of changing `min_rows` in `rows` takes 3.3 s for 1,000 datasets and 19 s for 5,000. For 10,000, the preview, the safe save and the safe undo all get 504 after 30 s. With 20 codes, that preview takes 0.07 s.
2. **An undo can inherit a stranger's definition.** `orders` extends `cur`, and is saved without it. `cur` is deleted, and another account saves `cur` as `{}`. An undo of the contract gets 200, even with `safe=true`, and a version with the currency `XXX` then passes.
3. **A backfill hides a failure.** Post `2027-01-07`, which fails, and then `2026-01-01`, which passes. The dataset's verdict is now a pass. A safe save guards only that latest version, so deleting a bad latest one can also uncover one that a safe save broke.
4. **One member can block others' previews, safe undos and pages,** with a dataset that's too large to check and extends their definition. On a 1 GB server, one account's definitions are enough for that 507. A page that watches it shows none of its other datasets.
5. **A parent's setting can beat its own child's.** `base` has `min_rows` 1, `strict` extends it with 100, and `other` has 50. `x` extends `[other, base]`, and `y` extends `[strict, other]`. A version of 10 rows fails `[x, strict]` and `[y, strict]`, but passes `[x, y, strict]`, which gets 1. That's what the three steps give for parents in opposite orders, and nothing warns of it.
6. **Reordering the columns costs the undo.** After a bad edit, a save of the same columns in another order leaves the undo with only the bad text to put back. This is the open question in NOTES.md.
7. **Twenty logins end a team's session.** Deploys can't save with a key, so those that log in each time will sign out a colleague whose page is open.
8. **Anyone who signs up reads every value.** A key for one dataset also gets any other's verdict, with the stray values that it quotes.
9. **A profile is taken at its word.** One with 1 row and 3 distinct values gets 201.

### What else I tried, with no bug found

All of it was against the built server.
- 36,000 random saves, safe saves, previews, undos, postings and deletions, with restarts, against a model written from README.md. Every status, text, verdict and preview matched.
- Odd JSON (repeated fields, nulls, NUL, the largest integers), repeated parents, odd queries, markup in names and values, and a page of 100 datasets with 200-letter names.
- Strangers and keys on owners' routes, and undos from another site.
- Six undos at once, 1,200 times, plain and safe. Just one was made each time, and those that shared an `Idempotency-Key` all got its reply.
- 15 kills amid six writers. No acknowledged save was lost, and each undo gave the text just before.
- 2,000 changes to one 1 MB definition, which left 56 MB in memory and 99 MB on disk.
- 30,000 definitions with 220 parents each, safe saves amid deploys and new versions, and 12 oversized requests at once.
- The page's events after an edit, an undo, a posting and a deletion. I had no browser, so I only read its script.
