# Reviews

## 2027-01-08, of 308aa44
**No bug was found.**

### What was tried, on the built server
- **Random sessions.** 2.6 million requests from four clients, with restarts and extreme values, against a separate model that uses exact fractions and finds conflicts from the history of commits. It covered every command, but left the server to judge conflicts with work that has since been dropped.
- **Odd input.** Malformed factors, spans and names, bytes that aren't UTF-8, the longest line, a stalled line, an HTTP request, and pipelined and half-closed connections.
- **Races and crashes.** Nine clients made 113,000 commits, each with a `REVERT`, through 30 kills and shutdowns. None was lost, doubled or torn. Of 300 clients that moved one axis at once, just one committed.
- **Saved data.** Each file cut short, emptied, removed or corrupted: the server started with every commit, or refused to start. Also failing writes, a linked folder, two servers on one folder, and data saved by three earlier versions.
- **Every quota full, in 256 MB.** A replay of 100,000 points took 4 s, and a reshape, drift or commit under half a second. 400 moves of 1,000 tables all committed.

### For the owner to decide
Each of these was seen. The first four follow from gaps that README.md or NOTES.md names, and the last is the store's. The examples start from the ticket's setup.

1. **README.md's way round `ERR changed axis` can lose work on other tables.** After `INSERT rpm 3000`, `SET knock 3000 * 390` and a bad `SMOOTH spark * *`, `REVERT spark` is refused. `RESPACE rpm 1000 2000 4000` lets it through, but resamples `knock` too, so `LOOKUP knock 3000 200` gives 320 even once the point is inserted again. Should `REVERT` work after a reshape?
2. **A reshape can't be taken back.** After `INSERT rpm 1500`, `REMOVE rpm 1500` and a `REVERT` of both tables, `DRIFT` gives `LIST 0`. If someone else has changed `spark`, `COMMIT` still gives `ERR conflict table spark`, and only `ABORT` is left. Should there be a `REVERT` for an axis?
3. **A script that doesn't read its replies commits half a change.** `SET knock * * 330`, `SCALE spark * * .9` and `COMMIT`, sent together, give `OK 6`, `ERR bad` and `OK 2`. An edit that gets `ERR full` is left out in the same way.
4. **Many regrids outgrow the 256 MB that NOTES.md gives for full quotas.** With 64-character names, each session regridded all 1,000 tables of 64 by 64 onto two axes that they hadn't been on. The 162nd commit got `ERR unsaved`, as did each retry, with no other client. Other commits still worked. After a restart the 205th failed. Real use is unlikely to get there, but no quota counts a table's former axes.
5. **Restoring a backup under a running server isn't always noticed.** After `state.1` was overwritten in place by an older copy, `COMMIT` gave `OK`, and the server then wouldn't start again. After the data folder was renamed and a copy put in its place, `COMMIT` gave `OK 2`, and the next start was at revision 1. Should README.md say to stop the server first?

The gaps in conflicts that NOTES.md lists for dropped work were tried too, and lost nobody's values.
