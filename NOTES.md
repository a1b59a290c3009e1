# Notes

## Rules that must always hold
1. An axis always increases strictly, and every table matches its axes in size.
2. A lookup at a grid point returns exactly the stored integer.
3. Reshaping an axis (`MOVE`, `INSERT`, `REMOVE` or `RESPACE`) resamples every table that uses it, and `REGRID` resamples its one table. Each cell is then exactly what that table gave there just before, and no other table, other axis or rule has changed.
4. Nobody's committed work is overwritten unseen. In particular, an axis change conflicts with concurrent edits to any table using it, whichever is committed first.
5. A `REGRID` is an edit to its table, and to no axis. It conflicts with a concurrent change or drop of an axis that its table is on at its session's start or end, even if the table joined that axis after the other session began. An axis that the table was on only partway through doesn't count.
6. A refused request changes nothing, so its client keeps its session, points and pages. A value that overflows is refused, never wrapped or clamped. So is a request that there's no memory for, though README.md says when a reset can't be ruled out.
7. Nothing is committed that breaks a range, a slope or a limit that one table places on another.
8. A commit is saved whole or not at all, and one that was confirmed survives a crash, so long as nobody changes the data folder while the server runs. Only a commit saves, apart from the store's own upkeep.
9. No lookup, at any speed and load, differs between a draft and the version that it began from by more than the size of its table's `DRIFT` change, or at all if a compared table has no line.
10. After an accepted `REVERT`, every lookup in that table gives what it gave at `BEGIN`. No other work is lost: no other table, and no axis or limit, changes.
11. `OK 0 0` from `REPLAY` never stands for a replay that had no points.
12. A commit's confirmation never waits for a request that was sent after it, and no reply waits for a long one. Replies stay in order.

## Other rules that a user would notice

### Edits
- Each reshape or `REGRID` resamples the draft as it then is, so undoing it doesn't restore what was lost, unless a `REVERT` follows. Its rounding alone can break a slope or a limit, and the commit is then refused.
- Smoothing weighs neighbors by distance, which is 1:2:1 on an even axis and leaves a plane unchanged on any. An edge cell is smoothed only along its edge, so a corner never changes.
- A table that's dropped and made again starts without its old range and slopes.
- `REVERT` also takes back a drop and remake. It isn't an edit itself, and doesn't fetch others' commits.

### Commits and conflicts
- A commit that changes nothing, or whose edits were all reverted, keeps the revision.
- Rules are checked against the latest commit, and not the version that a session began from. So a commit can be refused for someone else's change to a limiting table, which the session's own reads don't show.
- Each broken rule is reported once, at its first place by load and then speed.
- A limit is compared before rounding, so it can refuse two tables that are less than a count apart even if every rounded lookup would pass. Its margin may be negative, and two tables can limit each other.
- A limit is a part of its own, so it doesn't conflict with an edit to its tables or their axes. The merged tables still have to keep it.
- Any edit to an axis, a limit, or a table or its range or slopes counts for conflicts, even if it changes no value. So does reshaping an axis to the points that it had, or regridding a table onto the axes that it's on.
- Work that has since been dropped doesn't conflict. An axis change can be committed although a table was made on that axis, or regridded to or from it, and dropped meanwhile. And if two overlapping sessions make a part with the same name and contents, a third may not notice that one has been dropped and the other committed in its place.

### Replays and drift
- A replay with no points gets `ERR empty` only after `ERR no_session` and `ERR missing table name` are ruled out.
- A replay counts a repeated operating point once. Differences are ranked by their size in counts, and ties by table, speed and load.
- Every accepted `REVERT` drops a replay's pages, even if the draft stays as it was. The points outlast a session.
- `DRIFT` rounds each change away from zero before it looks for the largest, so changes of 1.1 and -1.9 tie. It can report a change of 1 where no rounded lookup differs.

### Memory
- While memory is short enough that edits are refused, a `DROP` goes on. So does a `REVERT`, unless the session has edited one of the table's original axes. Like a read, they're refused only if memory runs out.
- A reshape or a `REGRID` needs room for each table that it resamples, at its new size, and waits its turn behind those of other clients.
- A commit counts as large, and so gets `ERR unsaved` at 80% of the limit, if it needs over 1 MB.
- An open session keeps the version that it began from in memory. A table remembers the axes that it has been regridded from, at about 100 bytes each, which no quota counts.
