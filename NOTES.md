# Notes

## Open questions
- **Who may have an account?** The spec doesn't say. For now, anyone who can reach the server may sign up, and every account may read every definition, contract and verdict, since consumers depend on other teams' datasets. A failed verdict quotes some of a column's values, so keep the server on a private network.
- **Is a team more than one login?** For now it's one account, which owns what it creates. Ownership can't be handed over, and an account can't be deleted, since others may inherit from it.
- **Which of two unrelated parents wins?** The spec only says that a child overrides its parent. For now it's the one that's reached later, going through `extends` from left to right.

## What must always hold
1. A version passes only if every rule of its resolved contract holds. A rule that the profile has no statistic for doesn't hold.
2. A failed verdict lists each violated rule once, with its column, and lists nothing else.
3. A child's setting overrides its parent's, field by field, and what the child leaves out is inherited.
4. No definition includes itself. An edit that would close a cycle is refused, with the whole cycle named.
5. Once any definition in a contract has changed, nobody is given a verdict from before the change.
6. Only its owner changes a definition or a contract, and only a dataset's owner or its own pipelines post its versions.
7. A version's profile never changes while that version exists.
