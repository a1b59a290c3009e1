# Calibration server
A TCP server for editing the lookup tables of a made-up engine controller. Tables are indexed by speed and load, and may share their axes. In a session you scale regions, smooth cells or reshape an axis, which resamples every table on it, and you can put a table on other axes. You can then replay operating points through the old and new versions to see what changed most, or ask for each table's worst change anywhere, and take back one table's edits. A commit is checked as a whole, and saved to disk before it's confirmed.

    stet build
    tmp/main --port 7000 --data data

It listens on 127.0.0.1 only, and has no sign-in.

## A first session
Connect with a line client, such as `nc 127.0.0.1 7000`, and type the lines marked `>`.

    > BEGIN
    OK 0
    > AXIS rpm speed 1000 2000 4000
    OK
    > AXIS map load 200 600
    OK
    > TABLE spark rpm map 100 200 300 50 120 260
    OK
    > TABLE knock rpm map 320
    OK
    > LIMIT spark knock 10
    OK
    > COMMIT
    OK 1
    > BEGIN
    OK 1
    > MOVE rpm 2000 2500
    OK 2
    > SCALE spark 2500..4000 * 1.05
    OK 4
    > POINTS 2000 200 3000 400 4000 200
    OK 3
    > REPLAY
    OK 3 3
    > PAGE 0 2
    LIST 2
    spark 4000 200 300 315 15
    spark 3000 400 220 231 11
    > COMMIT
    ERR limit spark knock 4000 200 5
    > SET spark 4000 200 310
    OK 1
    > COMMIT
    OK 2

## The protocol
A request is one line of words. The reply is `OK …`, `ERR reason …`, or `LIST n` followed by n lines. A refused request changes nothing and leaves the session open, so a script should read each reply before it sends `COMMIT`. If you send several requests at once, their replies come in order, and none waits for a long request after it. A run of quick ones, such as lookups and edits to cells, may be answered together, but a commit is always answered as soon as it's done.

Speeds and loads are integers from 0 to 65,535, and cells are signed 32-bit integers, in fixed-point units of your choice. A name has up to 64 letters, digits, `_` and `-`. A lookup interpolates bilinearly, and holds the edge value beyond an axis's ends. Lookups, scaling and smoothing round once, to the nearest integer, and a tie goes up.

| Reading | Reply. In a session it's about the draft, and otherwise the latest commit |
|-|-|
| `AXES` | a line for each axis: its name, `speed` or `load`, and its points |
| `TABLES` | a line for each table: its name and its two axes |
| `SHOW table` | a line of speeds, and then a line for each load with its cells |
| `RULES table` | its range, its slopes and the limits that it's part of |
| `LOOKUP table speed load` | `OK value` |

| Sessions | |
|-|-|
| `BEGIN` | starts a draft of the latest commit, and gives that one's revision |
| `CHECK` | lists every rule that a commit would break now, or reports its conflict |
| `COMMIT` | merges the draft with others' commits, checks it, saves it and gives the new revision |
| `ABORT` | discards the draft, as closing the connection does |

| Edits, in a session | |
|-|-|
| `AXIS name speed\|load point…` | makes an axis of 2 to 64 increasing points |
| `TABLE name speed-axis load-axis value…` | makes a table from one value, or one for each cell, a load at a time |
| `SET table speeds loads value…` | sets a region in the same way |
| `SCALE table speeds loads factor` | multiplies a region by a decimal of up to six places |
| `SMOOTH table speeds loads` | replaces each cell of a region with a weighted mean of the 3 by 3 around it |
| `MOVE axis from to` | moves a point between its neighbors, and gives the number of tables resampled |
| `INSERT axis point…` | adds points, in any order, between or beyond the ends, and replies as `MOVE` does |
| `REMOVE axis point…` | removes points, in any order, the ends included, and replies as `MOVE` does |
| `RESPACE axis point…` | replaces all the points with these increasing ones, and replies as `MOVE` does |
| `REGRID table speed-axis load-axis` | resamples one table onto those axes, which it follows from then on |
| `RANGE table low high` | limits the table's values |
| `SLOPE table speed\|load rise run` | allows a change of at most `rise`, up or down, for each `run` units of that axis. `none` in place of the numbers removes it |
| `LIMIT lower upper margin` | keeps `lower` at least `margin` below `upper` at every operating point, even if their axes differ |
| `DROP AXIS name`, `DROP TABLE name`, `DROP LIMIT lower upper` | removes a part that nothing else needs |
| `REVERT table` | puts a table back on the axes that it had at `BEGIN`, with the cells, range and slopes that it had then |

A region's `speeds` and `loads` are each `*`, one point such as `2000`, or a span such as `1500..4000` that includes its ends. The reply has the number of cells in it.

`MOVE`, `INSERT`, `REMOVE` and `RESPACE` *reshape* an axis. They and `REGRID` resample once, so each new cell is what `LOOKUP` gave there just before.

A reverted table counts as not edited, so you can commit the rest of your work even if someone else has changed it. `REVERT` changes no other table, and no axis or limit. So if you've reshaped, remade or dropped one of the table's original axes, it gets `ERR changed axis name` or `ERR missing axis name` until that axis is as it was. The axis and its tables then still count as edited.

**Giving an axis its old points again can lose your work on its other tables.** It resamples them all, and putting a point back doesn't bring back the values that were there. So first move each of them to a spare axis with the current points. Here, after `INSERT rpm 3000`, `spark` is reverted and `knock` keeps every cell:

    AXIS spare speed 1000 2000 3000 4000
    REGRID knock spare map
    RESPACE rpm 1000 2000 4000
    REVERT spark
    INSERT rpm 3000
    REGRID knock rpm map
    DROP AXIS spare

`AXES` gives the current points, and `TABLES` shows which tables to move. Check that each step is accepted before you send the next, and that the axis has the spare's points again before you move the tables back. That last reshape resamples the reverted table, from its original cells.

| Replay and drift | |
|-|-|
| `POINTS speed load …` | adds operating points to the connection's set, and gives its size. `CLEAR` empties it |
| `REPLAY [table…]` | compares the draft with the version that it began from, and replies `OK kept total`. It keeps the largest 10,000 of the lookups that differ. With no points it gets `ERR empty` |
| `PAGE skip count` | up to 1,000 of those, largest first, as `table speed load old new difference` |
| `DRIFT [table…]` | each table's worst change since `BEGIN`, as `table speed load change`, in order of name. It needs no points, and keeps a replay's pages |

`DRIFT` looks at every speed of either version at every load of either version. The change there is the new interpolation minus the old, rounded away from zero. A tie goes to the lowest load and then the lowest speed, and a table with no change has no line.

A commit can be refused with one of these. src/rejection.stet explains every other reason.

| `ERR …` | |
|-|-|
| `conflict axis\|table\|limit name…` | Someone else has committed a change to a part that you changed, or one of you reshaped or dropped an axis of a table that the other edited or made. For a regridded table, its axes at both the start and the end of that session count. If only your edits to a table clash, `REVERT` it and commit the rest. Otherwise abort, and begin again. |
| `range table speed load value` | That cell is out of range. |
| `slope table speed\|load speed load step` | The step to that cell from the one before it is too steep. |
| `limit lower upper speed load excess` | The lower table is too high there, by `excess` rounded up. |
| `unsaved`, `uncertain` | The disk failed, or memory ran out. After `uncertain`, or no reply, the commit may or may not have been saved, so look at the tables. |

## When memory is short
`STET_MEMORY` sets the server's limit, as in `STET_MEMORY=256M`, which is enough with every quota full. Any request that there's no memory for gets `ERR full`, and a commit gets that or one of the last two reasons above. You keep your session, points and pages, and can try again once someone has committed or aborted.

A reset can't be wholly ruled out, because receiving a line and sending a reply take a little memory that can't be refused. Your connection can be reset, with no `ERR` or `BYE`, and its session and points lost:
- if the memory in use is within about 2 MB of seven eighths of the limit, or higher, while you're sending or being sent tens of kilobytes; or
- at any request, if it's over fifteen sixteenths.

Edits and points are refused from 70%, and a large commit at 80%, to keep clear of that. So it takes several clients' large requests at the same moment, or a limit well under 256 MB. Committed work is never at risk.

## Backing up and restoring
**Stop the server first,** with SIGTERM (`kill`), and wait for it to exit. That ends every open session, so have people commit beforehand.

To back up, copy the whole data folder to a name that isn't in use, and start the server again:

    cp -Rp data backup-1

To restore, move the data folder aside to a name that isn't in use, put a copy of the whole backup in its place, and start the server again:

    mv data replaced-1 && cp -Rp backup-1 data

The server is then at the backup's revision. Later commits are only in the folder that you moved aside, and their revision numbers will be used again. Never mix files from two copies.

The server doesn't notice if you change its folder while it's running, and **goes on confirming commits that you then lose.** If you replace the folder, they're written to the old one, and are missing at the next start. If you overwrite a file in it, the server may never start on that folder again. And a copy that's made while it's running may be incomplete or unusable.

## What's proved, and what's tested
Proved, for every input:
- **Tables.** An axis always increases strictly. Every table matches its axes in size, and is on their current points.
- **Lookups.** A lookup at a grid point returns exactly the stored integer. Any lookup is the nearest integer to the interpolation, and can't overflow.
- **Edits.** src/effects.stet says when each edit is accepted and what it changes. It changes nothing else. An edit to a table's cells, a reshape or a regrid leaves every range, slope and limit in place, though the draft may then break one, and so be refused at `COMMIT`. A refused edit leaves the draft as it was, and so does any request but an edit, `COMMIT` or `ABORT`.
- **Values.** `TABLE` and `SET` store the given values, in order. A scaled cell is the nearest integer to the exact product, and `SCALE` overflows only if one of those doesn't fit. A smoothed cell is the nearest integer to its weighted mean, and is never above the table's highest cell or below its lowest. Cells outside the region are left alone.
- **Reshapes and regrids.** A reshaped axis has just the points that were asked for, and a regridded table is on the named axes. Each cell of that table, or of each table on that axis, is what the old table gave at the cell's operating point. Cells whose points stayed keep their values, and other tables and axes are untouched.
- **Reverts.** After an accepted `REVERT`, the table has the axes, cells, range and slopes that it had at `BEGIN`, and every lookup in it gives what it gave then. No other table, and no axis or limit, changes. The table counts as not edited, unless the session has edited one of its original axes. `REVERT` is refused only if the table is missing now or was at `BEGIN`, or if one of those axes is gone, has other points or has switched between speed and load.
- **Replays.** `REPLAY` is never accepted with no operating points, so `OK 0 0` can't stand for that.
- **Drift.** `DRIFT` compares the named tables, or else all that exist both now and at `BEGIN`, so it says nothing of a new or dropped one. No lookup in a compared table has changed by more than the size of the change in its line, or at all if it has no line. Each line has the real change at its speed and load, which is the largest on the two versions' points, with ties broken as above. A name is refused only if a version lacks that table.
- **Conflicts.** An axis, table or limit that a session has edited, or dropped and made again, counts as changed. Only reverting that table, or dropping a part that's new in this session, undoes that. A commit loses neither your changes nor others', and never joins one side's axis change with the other's edit to a table that began or ended on that axis. Your changes and theirs are merged unless:
  - both sides changed the same axis, table or limit;
  - one side changed an axis, and the other made or edited a table on it;
  - you changed an axis, and a table records that others have since regridded it from there;
  - one side set a limit on a table that the other dropped; or
  - together they'd pass a quota.
- **Commits.** Only `COMMIT` saves anything, and it isn't confirmed unless the store says that it's saved. The saved rows read back as exactly what was merged and checked. The check refuses only a calibration that breaks a range, a slope or a limit.
- **Saved data.** Starting from an empty folder, every saved calibration obeys its ranges, slopes and limits. So no lookup in one, at any speed and load, breaks a range or a limit.
- **Replies.** Every earlier reply has been sent before any request but a quick one is begun. The code that sends a reply holds back only a quick one's. It's only tested that `COMMIT` and the long requests don't count as quick.
- **Panics.** No index or sum in the server's own code can fail, except that counting edits, commits or a replay's differences could pass 2^63. Four `panic` calls say what's assumed: that the saved parts agree, that there are fewer than 2^63 edits, and that a limit's excess and a drift each fit in 64 bits.

Where the proofs stop:
- They don't cover parsing, a reply's words and numbers, or which reason and place a refusal gives.
- They cover the work behind each command, but not all of the code that calls it. It's only tested that `BEGIN` starts from the latest commit, that `LOOKUP` and `DRIFT` are given the right version and arguments, and that each edit reaches your draft and stays there.
- They take the store's word that it keeps the rows it's given.
- They suppose that there's enough memory and a working disk. Without those, a valid request can be refused. It's proved that any refusal leaves your session, points and pages as they were, but only tested that a lack of memory leads to a refusal.
- A commit finds others' changes by comparing the latest commit with the version that you began from. It's only tested that this catches what several commits in a row did, and that a table records the axes that it was regridded from. Work that has since been dropped can go unnoticed, as NOTES.md explains.

Checked on every commit: the rows about to be saved agree with each other.

The rest is only tested. That includes the other reading commands, `CHECK`, a replay's differences and pages, the order of `DRIFT`'s lines, that a session with every edit taken back makes no new revision, and that a commit is saved whole and survives a crash. The tests compare the server with a plain model, race sessions, simulate disk faults and cancel long requests. They also run the built server with every quota full, where a long request mustn't hold up other clients, and until it's out of memory and connections, where every client sends random requests. A script backs it up and restores it as described above.
