# Notes

## Open questions
None.

## Rules that must always hold
1. An axis always increases strictly, and every table matches its axes in size.
2. A lookup at a grid point returns exactly the stored integer.
3. Reshaping an axis (`MOVE`, `INSERT`, `REMOVE` or `RESPACE`) resamples every table that uses it, and `REGRID` resamples its one table. Each cell is then exactly what that table gave there just before, and no other table, other axis or rule has changed.
4. Nobody's committed work is overwritten unseen. In particular, an axis change conflicts with concurrent edits to any table using it, whichever is committed first. Likewise a `REGRID` conflicts with a concurrent change or drop of an axis that its table is on at its session's start or end.
5. A value that overflows is refused, never wrapped or clamped, and a refused request changes nothing.
6. Nothing is committed that breaks a range, a slope or a limit that one table places on another.
7. A commit is saved whole or not at all, and one that was confirmed survives a crash. Only a commit saves, apart from the store's own upkeep.
8. No lookup, at any speed and load, differs between a draft and the version that it began from by more than the size of its table's `DRIFT` change, or at all if a compared table has no line.
9. After an accepted `REVERT`, every lookup in that table gives what it gave at `BEGIN`.
10. `REVERT` never loses the session's work on anything else: no other table, and no axis or limit, changes.
11. A request that there's no memory for is refused, and its client keeps its session, points and pages. README.md says when a reset can't be ruled out.
12. `OK 0 0` from `REPLAY` never stands for a replay that had no points.
13. A commit's confirmation never waits for a request that was sent after it, and no reply waits for a long one. Replies stay in order.

## Other rules that a user would notice
- Cells are signed 32-bit integers, and axis points are unsigned 16-bit ones. A value that doesn't fit is what "overflowing" means.
- The server has to be stopped for a backup or a restore. It doesn't detect a change to its data folder while it runs, and rule 7 supposes that there's none.
- There's no sign-in, and the server listens only on this machine.
- A limit applies at every operating point, and not only at the limited table's grid points.
- A limit is a part of its own, so it doesn't conflict with an edit to its tables or their axes. The merged tables still have to keep it.
- A limit is compared before rounding, so it can refuse two tables that are less than a count apart even if every rounded lookup would pass. Its margin may be negative, and a table can't limit itself.
- Rules are checked against the latest commit, and not the version that a session began from. So a commit can be refused for someone else's change to a limiting table, which the session's own reads don't show.
- Each broken rule is reported once, at its first place by load and then speed.
- Any edit to an axis, a limit, or a table or its range or slopes counts for conflicts, even if it changes no value. So does reshaping an axis to the points that it had, regridding a table onto the axes that it's on, or dropping a part and making it again.
- `REVERT` takes back a table's edits, including a `REGRID` or a drop and remake, so they no longer conflict or make a new revision. It isn't an edit itself, and doesn't fetch others' commits.
- `REVERT` is refused while one of the table's original axes is changed or gone, with `ERR changed axis name` or `ERR missing axis name`. Once that axis is as it was, it's accepted, but the table still counts as edited. There's no `REVERT` for an axis.
- A table that's dropped and made again starts without its old range and slopes.
- A refused edit doesn't stop a later `COMMIT`.
- `REGRID` is an edit to its table, and to no axis. It doesn't conflict over an axis that the table was on only partway through the session.
- A table that joins an axis and is regridded off it, in commits made while a session changes that axis, still conflicts with that session. For this a table remembers the axes that it has been regridded from, at about 100 bytes each, which no quota counts.
- Work that has since been dropped doesn't conflict. An axis change can be committed although a table was made on that axis, or regridded to or from it, and dropped meanwhile. And if two overlapping sessions make a part with the same name and contents, a third may not notice that one has been dropped and the other committed in its place.
- Each reshape or `REGRID` resamples the draft once, as it then is, so undoing it doesn't restore what was lost, unless a `REVERT` follows. A point beyond the old ends gets the edge's values. Rounding alone can break a slope or a limit, and the commit is then refused.
- Smoothing weighs neighbors by distance, which is 1:2:1 on an even axis and leaves a plane unchanged on any. An edge cell is smoothed only along its edge, so a corner never changes.
- A region with no cells is refused.
- A commit that changes nothing keeps the revision.
- `REPLAY` and `DRIFT` compare the tables that are in both the draft and the version that it began from. They and `REVERT` refuse the name of any other.
- `DRIFT` rounds each change away from zero before it looks for the largest, so changes of 1.1 and -1.9 tie. It can report a change of 1 where no rounded lookup differs.
- A replay with no points gets `ERR empty` only after `ERR no_session` and `ERR missing table name` are ruled out, and makes no pages.
- A replay counts a repeated operating point once. Differences are ranked by their size in counts, and ties by table, speed and load.
- A replay's pages are dropped when the draft or the points change, and by every accepted `REVERT`. The points outlast a session, but not the connection.
- The quotas are 1,000 each of axes, tables and limits, 100,000 operating points for a connection, and 64 KiB for a line.
- While memory is short, `POINTS` and every edit but `DROP` get `ERR full`. A `REVERT` goes on, unless the session has edited one of the table's original axes. A reshape or a `REGRID` needs room for each table that it resamples, at its new size, and waits its turn behind those of other clients. Any request that there's no room for is refused, even a read or a `DROP`, and can be tried again. A `COMMIT` gets `ERR unsaved` if it needs over 1 MB, and would take memory past 80% of the limit.
- With every quota full, the server needs 256 MB. An open session keeps the version that it began from in memory.
- A line that isn't a command closes the connection, unless a session is open. A line with no words gets `ERR unknown` too, but never closes it.
- The server sends `BYE` and a reason before it closes a connection for an hour's silence, a line that's too long or takes over 30 s to arrive, a lack of room or a shutdown. An open session is then lost. A connection whose request outlasts a shutdown may be reset instead.
