# Reviews

## 2027-01-08, a second review, of 491b3d4
**One bug was found.** It has since been fixed, and the owner has settled both reviews' questions. README.md and NOTES.md say what holds now.

### Bug: when memory is short, `POINTS` can reset the connection and lose its session
**Input.** Start a fresh server with `STET_MEMORY=256M`. Read each reply before sending the next request.

1. In one session, fill the quotas and commit:
   - `AXIS rpm speed`, `AXIS map load`, and `AXIS a0 load` to `AXIS a997 load`, each with the 64 points `0 10 … 630`;
   - `TABLE t0 rpm map 1` to `TABLE t999 rpm map 1`;
   - `LIMIT t0 t1 0`, `LIMIT t1 t2 0` and so on to `LIMIT t999 t0 0`.
2. Open 15 more connections. Each of the 16 in turn sends `BEGIN`, and the first seven follow it with `MOVE rpm 10 11`. All are accepted.
3. The first client, and then the second, sends `POINTS 0 L 1 L … 4999 L` for each load L from 0 to 19.

**The right answer.** Each line gets `OK` or `ERR full`, and the session stays open. NOTES.md says that `POINTS` gets `ERR full` while memory is short, and that a connection closed for lack of room gets `BYE`. It allows a reset only for a large reply, with less than 256 MB. README.md says that a refused request leaves the session open.

**What it did.** At the second client's line for load 16, it reset that connection, with no `ERR` or `BYE`. That client's uncommitted move and its 80,000 points were lost. This happened in five runs of five. Other sessions went on.

**Also seen:**
- **With 64 MB, three clients are enough.** Commit just `rpm`, `map` and the tables. The same client sends `BEGIN` and `SET t0 * * 7`. Two others begin, and send `SET tN * * 2` for all 1,000 tables and for the first 200. The first client's `POINTS`, as above, is then reset at load 13, in three runs of three.
- **Other commands are reset too, more rarely.** With full quotas, 64-character names and 256 MB, eight clients read, edited, replayed and committed at random for 90 s. There were 170 resets at `POINTS`, and one each at `AXES` and `MOVE`. With 16 clients, `BEGIN` and `SHOW` were reset as well. No fixed sequence was found for those four.
- **More memory doesn't end it.** With 512 MB and 32 such clients, `POINTS` was still reset.

### What else was tried, on the built server
- **Large replays.** 40 replays of up to 96,000 lookups, with sizes around 10,000 and 20,000, many ties, and extreme values. Every page matched a separate model.
- **Many long requests at once.** During 16 replays of 100,000 points through 998 tables, a new client's lookup, edit, move, check, drift and commit each took at most 10 ms. A shutdown during replays gave `ERR busy` and `BYE shutdown`, and kept the confirmed commits.
- **Connections.** 50 callers to a full server displaced no idle session. Long lines that waited behind 45 s of replays didn't time out. A `COMMIT` cut off before its newline saved nothing. 100,000 points, sent one to a line, took 11 s.
- **Data.** A data folder with other files in it, one inside another, names such as `none`, `-` and `TABLE`, the widest table's listing fed to a second server, and 1,000 full-size tables saved, restarted and dropped from in 32 MB.

### For the owner to decide
Each of these was seen, and none breaks a stated rule. The examples start from the ticket's setup.

1. **A replay with no points looks like one that found no change.** After `POINTS 2000 200`, a blank line outside a session closes the connection, and so drops the points. On a new one, `BEGIN`, `SCALE spark * * 0.5` and `REPLAY` give `OK 0 0`. Should that replay be refused, or a blank line ignored?
2. **A table that's made again loses its range, and neither `DRIFT` nor `CHECK` shows it.** After dropping the limit and `spark`, and making `spark` with the same cells, both give `LIST 0`. Once that's committed, so is `SET spark * * 9000`. Should a session be able to list the rules that it has removed?
3. **A reply can wait for requests that were sent after it.** With 998 large tables and 100,000 points, a small `COMMIT` was sent together with `BEGIN`, a `MOVE` and three `REPLAY`s. Its `OK` came after 17 s, so a script with a timeout could take a saved commit for a failed one. Should a commit be confirmed at once?

## 2027-01-08, of 308aa44
**No bug was found.**

### What was tried, on the built server
- **Random sessions.** 2.6 million requests from four clients, with restarts and extreme values, against a separate model that uses exact fractions and finds conflicts from the history of commits. It covered every command, but left the server to judge conflicts with work that has since been dropped.
- **Odd input.** Malformed factors, spans and names, bytes that aren't UTF-8, the longest line, a stalled line, an HTTP request, and pipelined and half-closed connections.
- **Races and crashes.** Nine clients made 113,000 commits, each with a `REVERT`, through 30 kills and shutdowns. None was lost, doubled or torn. Of 300 clients that moved one axis at once, just one committed.
- **Saved data.** Each file cut short, emptied, removed or corrupted: the server started with every commit, or refused to start. Also failing writes, a linked folder, two servers on one folder, and data saved by three earlier versions.
- **Every quota full, in 256 MB.** A replay of 100,000 points took 4 s, and a reshape, drift or commit under half a second. 400 moves of 1,000 tables all committed.

### For the owner to decide
Each of these was seen. The first four follow from gaps that README.md or NOTES.md names, and the last is the store's. The examples start from the ticket's setup.

1. **README.md's way round `ERR changed axis` can lose work on other tables.** After `INSERT rpm 3000`, `SET knock 3000 * 390` and a bad `SMOOTH spark * *`, `REVERT spark` is refused. `RESPACE rpm 1000 2000 4000` lets it through, but resamples `knock` too, so `LOOKUP knock 3000 200` gives 320 even once the point is inserted again. Should `REVERT` work after a reshape?
2. **A reshape can't be taken back.** After `INSERT rpm 1500`, `REMOVE rpm 1500` and a `REVERT` of both tables, `DRIFT` gives `LIST 0`. If someone else has changed `spark`, `COMMIT` still gives `ERR conflict table spark`, and only `ABORT` is left. Should there be a `REVERT` for an axis?
3. **A script that doesn't read its replies commits half a change.** `SET knock * * 330`, `SCALE spark * * .9` and `COMMIT`, sent together, give `OK 6`, `ERR bad` and `OK 2`. An edit that gets `ERR full` is left out in the same way.
4. **Many regrids outgrow the 256 MB that NOTES.md gives for full quotas.** With 64-character names, each session regridded all 1,000 tables of 64 by 64 onto two axes that they hadn't been on. The 162nd commit got `ERR unsaved`, as did each retry, with no other client. Other commits still worked. After a restart the 205th failed. Real use is unlikely to get there, but no quota counts a table's former axes.
5. **Restoring a backup under a running server isn't always noticed.** After `state.1` was overwritten in place by an older copy, `COMMIT` gave `OK`, and the server then wouldn't start again. After the data folder was renamed and a copy put in its place, `COMMIT` gave `OK 2`, and the next start was at revision 1. Should README.md say to stop the server first?

The gaps in conflicts that NOTES.md lists for dropped work were tried too, and lost nobody's values.
