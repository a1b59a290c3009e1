# Notes

## Open questions
SPEC.md is a short brief. These are the choices that its owner is most likely to want changed.
- **How wide are the controller's numbers?** Cells are taken to be signed 32-bit integers, and axis points unsigned 16-bit ones. A value that doesn't fit is what "overflowing" means.
- **Where does a limit between two tables apply?** At every operating point, and not only at the limited table's grid points, since the two may have different axes.
- **Is a limit an edit to its tables?** It's taken to be a part of its own, so it doesn't conflict with a move of their axes. The merged tables still have to keep it.
- **Should work that has since been dropped still conflict?** It doesn't. A move can be committed although a table on its axis was made and dropped meanwhile. And if two overlapping sessions make a part with the same name and contents, a third may not notice that one has been dropped and the other committed in its place. No value is lost in either case. To refuse them, the server would have to remember dropped parts.
- **Who may connect?** The brief names no users, so there's no sign-in, and the server listens only on this machine.

## Rules that must always hold
1. An axis always increases strictly, and every table matches its axes in size.
2. A lookup at a grid point returns exactly the stored integer.
3. Moving an axis point resamples every table that uses the axis, and touches no other.
4. Nobody's committed work is overwritten unseen. In particular, an axis change conflicts with concurrent edits to any table using it, whichever is committed first.
5. A value that overflows is refused, never wrapped or clamped, and a refused request changes nothing.
6. Nothing is committed that breaks a range, a slope or a limit that one table places on another.
7. A commit is saved whole or not at all, and one that was confirmed survives a crash.

## Other rules that a user would notice
- A limit is compared before rounding, so it can refuse two tables that are less than a count apart even if every rounded lookup would pass. Its margin may be negative, and a table can't limit itself.
- Rules are checked against the latest commit, and not the version that a session began from. So a commit can be refused for someone else's change to a limiting table, which the session's own reads don't show.
- Each broken rule is reported once, at its first place by load and then speed.
- Any edit to an axis, a limit, or a table or its range or slopes counts for conflicts, even if it changes no value. So does moving a point there and back, or dropping a part and making it again.
- Each `MOVE` resamples the draft as it then is, so moving a point back doesn't restore what was lost. An end point that moves outward keeps its values.
- Smoothing weighs neighbors by distance, which is 1:2:1 on an even axis and leaves a plane unchanged on any. An edge cell is smoothed only along its edge, so a corner never changes.
- A region with no cells is refused.
- A commit that changes nothing keeps the revision.
- A replay compares the tables that are in both the draft and the version that it began from, and refuses the name of any other. It counts a repeated operating point once. Differences are ranked by their size in counts, and ties by table, speed and load.
- A replay's pages are dropped when the draft or the points change. The points outlast a session, but not the connection.
- The quotas are 1,000 each of axes, tables and limits, 100,000 operating points for a connection, and 64 KiB for a line.
- While memory is short, `POINTS` and every edit but `DROP` get `ERR full`. A `MOVE` needs room for a copy of each table on its axis, and waits its turn behind other clients' moves. A `CHECK`, `REPLAY` or `COMMIT` that there's no room for is refused, and can be tried again.
- With every quota full, the server needs 256 MB. With less, a large reply while memory is short can reset its connection. An open session keeps the version that it began from in memory.
- A line that isn't a command closes the connection, unless a session is open.
- The server sends `BYE` and a reason before it closes a connection for an hour's silence, a line that's too long or takes over 30 s to arrive, a lack of room or a shutdown. An open session is then lost.
