# Notes

## Open questions
None.

## What must always hold
A *change* is a save that alters the `definition` that `GET` shows.

1. A version passes only if every rule of its resolved contract holds, and a failed verdict lists each violated rule once, with its column, and nothing else. A rule that the profile can't show to hold counts as violated.
2. A contract's or a definition's own setting overrides all that it inherits, field by field, and what it leaves out is inherited. An inherited setting is always one that at least one direct parent has, when that parent is resolved by itself.
3. No definition includes itself. An edit that would close a cycle is refused, with the whole cycle named. Whatever is extended exists.
4. Once any definition in a contract has changed, nobody is given a verdict from before the change, or from an edit that wasn't saved. The exceptions are a preview and a `would_break` reply. Each describes any one moment during its request: the verdicts then, and just what they would have been if the edit had been saved then.
5. Only its owner changes a definition or a contract, and only a dataset's owner or its own pipelines post its versions.
6. A version's profile stays the same while that version exists.
7. The page says "Live" only while its stream is open, and it has fetched every update that it was told of.
8. A safe save or a safe undo never turns a dataset's latest version from passed to failed, whatever else is posted, deleted or edited at the same time.
9. Nobody's posting or login waits for a safe save's check. Its own write to the store only finds the datasets that it reaches, and judges a few of them, which it gives up after about a tenth of a second.
10. A save that's no change is never checked, so a safe one is refused only if a plain one would be. It never makes another request's check begin again.
11. A preview, a refused save or a refused undo leaves no trace in any text, verdict, `resolution`, `revision` or page, and doesn't use up the step back.
12. An undo puts back exactly the text from before the latest change, whatever else is saved at the same time.
13. An undo never inherits from a stranger. Each parent has to belong to the account that owned it when the text was replaced, or to the one that's undoing.
14. Earlier texts don't let an account fill the server's memory, and none outlasts its definition or its dataset.
15. Whatever the server has acknowledged, it serves after a restart with the same settings.

## Other rules

### Accounts and keys
- A team is one account. Ownership can't be handed over, a password can't be changed or reset, and an account can't be deleted, since others may inherit from it. It has up to 20 sessions, so a 21st login ends the one that has been idle longest.
- Any account can extend any definition, and so keep it from being deleted.
- Deleting a dataset revokes its keys. A key gets 401 on a route that isn't for keys.

### Contracts
- An unknown or repeated field gets 400, so a misspelled rule isn't ignored.
- A parent has to exist before it's extended, or the save gets 409. No edit is refused because of how it orders its parents.
- `inherits` lists each ancestor where it's first reached from left to right. Columns, and so violations, are in the order that this list and then the contract first name them, whichever setting wins.
- A child can lift an inherited column's rules, but not the need for the column.
- A `min_rows` above `max_rows` is accepted, since an ancestor's edit can cause that too. Every version then fails.
- A listing's `?inherits=` gets 404 if it's empty or couldn't be a name, like any other unknown definition.

### Profiles and verdicts
- A profile gets 400 if a column has more nulls than rows, lists no values though it has some, or lists some though it's all null.
- A deleted version's name can be posted again, with any profile.
- A column that the contract doesn't name is ignored. A missing column is one violation, and its other rules aren't listed.
- Column names, types and values are compared exactly, so case matters, and "1" isn't "1.0".
- A column with `allowed` fails if the profile leaves out its `values`, unless it's all null.
- A violation of `allowed` quotes the first 10 stray values, and the first 100 bytes of each.
- Old versions are judged by today's contract, and past verdicts aren't kept.
- If a contract is changed during a check, the check begins again. After five tries, the caller gets 503.

### Saves, previews and undos
- Every undo and every save gets a new `revision`, even a save that changes nothing. That one raises `resolution` too, and leaves `checked_at` as it was.
- A save or an undo gets 400 if `safe` is empty or is given twice. A bad query gets its 400 before a 403 or a 404. An undo ignores any body.
- A preview doesn't look at quotas. A safe save that's over one gets that refusal, and not `would_break`.
- A reached dataset that has no versions isn't resolved, so it can't be too large to check.
- A safe save guards only the versions that are latest when it's saved. One that's posted later, or that becomes the latest by a deletion, can still fail.
- If its datasets get other versions or contracts while a safe save checks them, it checks those again, or all of them if a definition that any of them inherits was changed. After five tries, the caller gets 503. So a dataset that's slow to check, and gets new versions faster than that, makes a safe save that reaches it get 503 or 504.
- Spacing, the order of a definition's or a column's own fields, and spelling out an empty `extends` or `columns` make no change, since `GET` doesn't show them. Reordering the columns is a change.
- An earlier text doesn't keep its parents from being deleted. They're found by name when it's put back. One that was kept before their owners were recorded inherits from whoever owns them by then.
- If the text is changed while a safe undo checks it, the undo is of that newer change, and is checked afresh.

### The page
- The page watches up to 100 datasets, and shows the first 100 violations of each, or as many as fit in 64 KiB, with a link to the rest. Only that part is cached for it, so the page and the API each check a version once.
- If the page hears nothing for 45 s, it stops saying "Live" and connects again. Until then, it can't tell that its connection has died. A fetch of the verdicts that's silent for as long is made again too.

### Limits
- The name of a definition, a dataset or a version has 1 to 200 letters, digits or `_-.:+=`, and can't begin with a dot. A column's name may have 1,000 bytes, and a type 10,000.
- A definition or a contract may take 1 MiB, and a profile 8 MiB.
- An account may have 10,000 definitions and 10,000 contracts, with 16 MiB of each, and 100,000 versions with 8 GiB of profiles. A save past that gets 409.
- An account may have 20,000 keys over all of its datasets, and a dataset 100. One more gets 409. An account that already has more keeps them, and gets no new one until it has fewer.
- An account's earlier texts can take up to 20 GiB of disk, at 1 MiB for each definition and contract, plus the name and owner of each different parent.
- A check may use 1 GiB of memory, which covers a whole account's definitions. A contract that inherits millions of columns from several accounts can get 507. So can one with over 100,000 ancestors, unless they form a plain chain. One that's too tangled to work out in 30 s gets 504, and never a guessed verdict. Either error fails the whole of a page that watches it.
- A preview or a safe save has 2 GiB, and the 30 s, for all of its datasets together. So it can get 507 if thousands of them each gain or lose 20 violations with very long messages.
- The cache takes a 32nd of the server's memory, and drops what has been unused longest.
