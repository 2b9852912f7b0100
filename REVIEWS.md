# Reviews

## 2027-01-07, of commit 800cc9a

### Bug: data that the server accepted keeps it from starting again

**Input.** Start with `STET_MEMORY=1G` and an empty `DATA`. As one account, save this body as 6,668 definitions and 6,668 contracts, which is its quota:

    {"columns": {"c0": {}, "c1": {}, …, "c259": {}}}

As a second account, go on saving it until a save gets 507, which is after 6,668 definitions and 166 contracts. Send SIGTERM, which exits with 0, and start it again with the same settings.

**Right answer.** It starts, and serves all that it had acknowledged. It was doing so in the same memory a moment before, and its quotas and its 507 are there to refuse what it can't hold.

**What it did.** It exited with 101 while opening its data, on each try: `there isn't enough memory left to copy its data (the process's limit is 1024 MB, with 1208 MB in use`. It failed at `1200M` too, and started at `1500M`. No data is lost, but nobody gets a verdict, and nothing can be deleted to make room, until it's given more memory.

Two more ways to it:
- **Ordinary contracts.** It's the same with 35 or 70 columns like `"column_7": {"type": "string"}`, saved by several accounts until the first 507. Both started at `1200M`. With 50 columns that also had `"nullable": false`, it started at `1G`.
- **One account, and no 507 as a warning.** Name the 260 columns with one or two characters each, and save 8,334 definitions and 8,334 contracts. The server holds 637 MB and still takes other teams' versions. After SIGTERM or SIGKILL it doesn't start. Anyone may sign up and do this. NOTES.md says that it takes four full accounts to fill 1 GB.

With just the first account of the input above (514 MB), it does restart. But then another team's smallest profile gets 507, and so does a sign-up, though there was room for 250 MB more before the restart.

### For the owner to decide

README.md or NOTES.md names each of these. I saw each happen, and each could hurt a user.

1. **A long shared list of values puts previews and `safe=true` out of reach.** Datasets extend `[zip, rows]`, where `zip` allows 41,000 postal codes, and each has a one-column profile. A preview of changing `min_rows` in `rows` takes 3.3 s for 1,000 datasets and 19 s for 5,000. For 10,000, the preview, the safe save and the safe undo all get 504 after 30 s. With 20 codes, that preview takes 0.07 s.
2. **An undo can inherit a stranger's definition.** `orders` extends `cur`, and is saved without it. `cur` is deleted, and another account saves `cur` as `{}`. An undo of the contract gets 200, even with `safe=true`, and a version with the currency `XXX` then passes.
3. **A backfill hides a failure.** Post `2027-01-07`, which fails, and then `2026-01-01`, which passes. The dataset's verdict is now a pass. A safe save guards only that latest version, so deleting a bad latest one can also uncover one that a safe save broke.
4. **One member can block others' previews, safe undos and pages,** with a dataset that's too large to check and extends their definition. On a 1 GB server, one account's definitions are enough for that 507. A page that watches it shows none of its other datasets.
5. **A parent's setting can beat its own child's.** `base` has `min_rows` 1, `strict` extends it with 100, and `other` has 50. `x` extends `[other, base]`, and `y` extends `[strict, other]`. A version of 10 rows fails `[x, strict]` and `[y, strict]`, but passes `[x, y, strict]`, which gets 1. That's what the three steps give for parents in opposite orders, and nothing warns of it.
6. **Reordering the columns costs the undo.** After a bad edit, a save of the same columns in another order leaves the undo with only the bad text to put back. This is the open question in NOTES.md.
7. **Twenty logins end a team's session.** Deploys can't save with a key, so those that log in each time will sign out a colleague whose page is open.
8. **Anyone who signs up reads every value.** A key for one dataset also gets any other's verdict, with the stray values that it quotes.
9. **A profile is taken at its word.** One with 1 row and 3 distinct values gets 201.

### What else I tried, with no bug found

All of it was against the built server.
- 36,000 random saves, safe saves, previews, undos, postings and deletions, with restarts, against a model written from README.md. Every status, text, verdict and preview matched.
- Odd JSON (repeated fields, nulls, NUL, the largest integers), repeated parents, odd queries, markup in names and values, and a page of 100 datasets with 200-letter names.
- Strangers and keys on owners' routes, and undos from another site.
- Six undos at once, 1,200 times, plain and safe. Just one was made each time, and those that shared an `Idempotency-Key` all got its reply.
- 15 kills amid six writers. No acknowledged save was lost, and each undo gave the text just before.
- 2,000 changes to one 1 MB definition, which left 56 MB in memory and 99 MB on disk.
- 30,000 definitions with 220 parents each, safe saves amid deploys and new versions, and 12 oversized requests at once.
- The page's events after an edit, an undo, a posting and a deletion. I had no browser, so I only read its script.

## 2027-01-07, a second review, of commit afdf414

The code is the same as above, so that bug is still open. This review looked elsewhere. Both of its bugs take unusual input, which any member can send.

### Bug: one tangled dataset makes a safe save stall every writer for 10 s, and then get 422

**Input.** `platform` saves `base` as `{}`, and then as `{"max_rows": 4}`. Another member saves:
- `e` as `{}`.
- `w0` to `w199`. For each pair i < j, both `wi` and `wj` have the column `"i_j": {"type": "t"}`.
- `up`, which extends `w0` to `w199`, and `down`, which extends them in reverse.
- The contract of `d`, which extends `base`, then `e` 65,000 times, then `up` and `down`.

That's about 1.2 MB, and the verdict on `d` takes 4 s. The member posts a new version of `d` each second, as `{"rows": 0, "columns": {}}`, and a third team does the same to a dataset with an empty contract. `platform` then sends `POST /definitions/base/undo?safe=true`, or `PUT /definitions/base?safe=true` with `{"max_rows": 5}`.

**Right answer.** 200, since `d` already fails and nothing breaks. Failing that, README.md allows 503, 504 or 507. The third team shares nothing with `d`, so its postings shouldn't wait for that check.

**What it did.** The undo and two saves each got 422 `over_cpu` after 19 to 25 s, with "nothing was saved, so ask for less at once". Meanwhile the third team's postings waited up to 9.3 s, in place of a few milliseconds. Verdicts were still answered, and nothing was lost.
- The member needs nobody's help. Their own safe saves of `e` held up the third team's postings for 10 s, and logins for 8 s.
- With no new versions of `d`, a safe save gets 200, even with 80,000 of `e`.
- The stall doesn't need repeated parents. With 9,300 definitions of 1.3 MB, which reach 300 of them in different orders, the save got 200 and the third team waited 2.9 s.

### Bug: one account's keys can fill the server's memory

**Input.** With `STET_MEMORY=1G`, one account saves empty contracts, and makes 100 keys for each. Every label is 200 of `😀`.

**Right answer.** The account is refused at a quota, and others carry on. NOTES.md says that it takes four full accounts to fill 1 GB, and names no limit on keys.

**What it did.** It made 582,000 keys in 200 s, and stopped only at the whole server's 507. The account then took up the room that was left, and another team's smallest profile got 507 in all 18 tries. Once it stopped, 7 of the next 150 did. The server did restart, holding 775 MB. With labels of 200 ASCII letters, it made a million keys, which took 560 MB.

### For the owner to decide

These follow from README.md or NOTES.md, and aren't in the list above. I saw each happen.

1. **One pipeline can use up its whole team's versions.** One dataset's key posted until the account had 100,000, which took 41 s. A failing version of the team's other dataset then got 409, and that dataset's latest verdict stayed a pass. Only the owner can make room, with one call for each version. A hundred hourly datasets would get there in six weeks.
2. **Deploys that change nothing can fail each other.** 1,000 datasets extend the same eight definitions. When all eight were saved at once with `safe=true` and the text that they already had, one or two got 503 in each of four rounds. Four at once always got 200.
3. **A stranger can take a deleted dataset's name, and the page doesn't say so.** `orders` is deleted, and another account saves it as `{}` and posts a version. A page that watches `orders` shows "Passed", with no owner.
4. **A misspelled preview is an all-clear.** A preview of `curency` gets 200 with `broken` 0, as its ticket asked. Only `reached` 0 hints at the slip.

### What else I tried, with no bug found

All of it was against the built server, and I had no browser either.
- Data from the builds of 7c8ffaf and 58d2ac8, left by a kill. Verdicts, keys, `null` settings, the latest version and undo were all right. Going back was refused wherever it would have dropped data.
- Each data file cut in half, removed, or with one bit flipped. The server refused to start, gave 500 for just the damaged profile, or was unharmed. Also a second server on the same folder, and a folder reached through a link.
- A save and an undo while writes to the disk failed. Both got 507, and neither showed in a verdict or cost the undo.
- Keys of datasets with similar or 200-letter names, revoking through another dataset, a deleted dataset's key under its next owner, and a repeated request for a key.
- Empty and form bodies, other content types, `10.0` and `1e2`, broken UTF-8, long values cut inside a character, and names with `+`, `:` or a route's word.
- 3,200 postings by eight callers at once, which kept one order in every listing, and paging through them.
- 8 MB profiles of 2.8 million values or 289,000 columns, and 150 of that size in 512 MB of memory, with a kill. On a 1 GB server, eight at once were saved. Of 16 at once, three ran out of memory and got 500, which is the library's reply, and one got 507.
- A cycle of 10,000 long names, which was named in full, and 40 callers waiting on a check whose first caller hung up.
- 100 streams of one account, which all heard of a posting. The 101st got 429, and a logout ended the one that I watched within 30 s.
