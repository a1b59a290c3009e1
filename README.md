# Calibration server
This server is for engine calibrators, who tune the lookup tables of a made-up engine controller. A table gives a value, such as spark advance, for each speed and load. Several tables may share an axis, and when you change its points, the server resamples them all.

You work in a session, on a draft that nobody else sees. You can edit the draft, and compare it with the version that you began from. When you commit, the server merges your work with other people's, checks the whole change against the ranges, slopes and limits that have been set, and saves it to disk before it confirms it.

## A first session
Build the server, and start it:

    stet build
    tmp/main --port 7000 --data data

It keeps the calibration in the folder `data`, which it makes if it has to. It listens on 127.0.0.1 only, and has no sign-in.

In another terminal, connect with any client that sends lines over TCP, such as `nc 127.0.0.1 7000`. Type what follows each `>`. The other lines are the replies that you get if the data folder is new.

    > BEGIN
    OK 0
    > AXIS rpm speed 1000 2000 4000
    OK
    > AXIS map load 200 600
    OK
    > TABLE spark rpm map 100 200 300 50 120 260
    OK
    > TABLE knock rpm map 320
    OK
    > LIMIT spark knock 10
    OK
    > COMMIT
    OK 1
    > BEGIN
    OK 1
    > MOVE rpm 2000 2500
    OK 2
    > SCALE spark 2500..4000 * 1.05
    OK 4
    > POINTS 2000 200 3000 400 4000 200
    OK 3
    > REPLAY
    OK 3 3
    > PAGE 0 2
    LIST 2
    spark 4000 200 300 315 15
    spark 3000 400 220 231 11
    > COMMIT
    ERR limit spark knock 4000 200 5
    > SET spark 4000 200 310
    OK 1
    > COMMIT
    OK 2

The first commit makes two tables on the same axes, with a limit that keeps `spark` at least 10 below `knock`. The second session moves an axis point, which resamples both tables, and raises four cells by 5%. It then replays three operating points, each a speed and a load, and lists the two largest differences. Its first `COMMIT` is refused because one cell is 5 too high, so it lowers that cell and commits again.

## Commands
A request is one line of words, with any white space between them. The reply is `OK …`, `ERR reason …`, or `LIST n` followed by n lines.

If you send several requests at once, their replies come in order, and none waits for a long request after it. A run of quick ones, such as lookups and edits to cells, may be answered together, but a commit is always answered as soon as it's done.

Speeds and loads are integers from 0 to 65,535, and cells are signed 32-bit integers, in fixed-point units of your choice. A name has up to 64 letters, digits, `_` and `-`. A lookup interpolates bilinearly, and holds the edge value beyond an axis's ends. Lookups, scaling and smoothing round once, to the nearest integer, and a tie goes up.

The quotas are 1,000 each of axes, tables and limits, 100,000 operating points for a connection, and 64 KiB for a line.

### Reading
In a session these read your draft, and otherwise they read the latest commit.

| Command | Reply |
|-|-|
| `AXES` | a line for each axis: its name, `speed` or `load`, and its points |
| `TABLES` | a line for each table: its name and its two axes |
| `SHOW table` | a line of speeds, and then a line for each load with its cells |
| `RULES table` | its range, its slopes and the limits that it's part of |
| `LOOKUP table speed load` | `OK value` |

### Sessions
| Command | What it does |
|-|-|
| `BEGIN` | starts a draft of the latest commit, and gives that one's revision |
| `CHECK` | lists every rule that a commit would break now, or reports its conflict |
| `COMMIT` | merges the draft with others' commits, checks it, saves it and gives the new revision |
| `ABORT` | discards the draft, as closing the connection does |

### Editing
These need a session.

| Command | What it does |
|-|-|
| `AXIS name speed\|load point…` | makes an axis of 2 to 64 increasing points |
| `TABLE name speed-axis load-axis value…` | makes a table from one value, or one for each cell, a load at a time |
| `SET table speeds loads value…` | sets a region in the same way |
| `SCALE table speeds loads factor` | multiplies a region by a decimal of up to six places |
| `SMOOTH table speeds loads` | replaces each cell of a region with a weighted mean of the 3 by 3 around it |
| `MOVE axis from to` | moves a point between its neighbors, and gives the number of tables resampled |
| `INSERT axis point…` | adds points, in any order, between or beyond the ends, and replies as `MOVE` does |
| `REMOVE axis point…` | removes points, in any order, the ends included, and replies as `MOVE` does |
| `RESPACE axis point…` | replaces all the points with these increasing ones, and replies as `MOVE` does |
| `REGRID table speed-axis load-axis` | resamples one table onto those axes, which it follows from then on |
| `RANGE table low high` | limits the table's values |
| `SLOPE table speed\|load rise run` | allows a change of at most `rise`, up or down, for each `run` units of that axis. `none` in place of the numbers removes it |
| `LIMIT lower upper margin` | keeps `lower` at least `margin` below `upper` at every operating point, even if their axes differ |
| `DROP AXIS name`, `DROP TABLE name`, `DROP LIMIT lower upper` | removes a part that nothing else needs |
| `REVERT table` | puts a table back on the axes that it had at `BEGIN`, with the cells, range and slopes that it had then |

A region's `speeds` and `loads` are each `*`, one point such as `2000`, or a span such as `1500..4000` that includes its ends. The reply has the number of cells in it.

`MOVE`, `INSERT`, `REMOVE` and `RESPACE` *reshape* an axis. They and `REGRID` resample once, so each new cell is what `LOOKUP` gave there just before.

### Taking back a table's edits
A reverted table counts as not edited, so you can commit the rest of your work even if someone else has changed it. `REVERT` changes no other table, and no axis or limit, and there's no `REVERT` for an axis. So if you've reshaped, remade or dropped one of the table's original axes, it gets `ERR changed axis name` or `ERR missing axis name` until that axis is as it was. The axis and its tables then still count as edited.

**Giving an axis its old points again can lose your work on its other tables.** It resamples them all, and putting a point back doesn't bring back the values that were there. So first move each of them to a spare axis with the current points. Here, after `INSERT rpm 3000`, `spark` is reverted and `knock` keeps every cell:

    AXIS spare speed 1000 2000 3000 4000
    REGRID knock spare map
    RESPACE rpm 1000 2000 4000
    REVERT spark
    INSERT rpm 3000
    REGRID knock rpm map
    DROP AXIS spare

`AXES` gives the current points, and `TABLES` shows which tables to move. Check that each step is accepted before you send the next, and that the axis has the spare's points again before you move the tables back. That last reshape resamples the reverted table, from its original cells.

### Comparing a draft with its start
`REPLAY` and `DRIFT` compare the tables that you name, or else all that are in both your draft and the version that it began from. So they say nothing of a new or dropped table.

| Command | What it does |
|-|-|
| `POINTS speed load …` | adds operating points to the connection's set, and gives its size. `CLEAR` empties it |
| `REPLAY [table…]` | compares the draft with the version that it began from, and replies `OK kept total`. It keeps the largest 10,000 of the lookups that differ. With no points it gets `ERR empty` |
| `PAGE skip count` | up to 1,000 of those, largest first, as `table speed load old new difference` |
| `DRIFT [table…]` | each table's worst change since `BEGIN`, as `table speed load change`, in order of name. It needs no points, and keeps a replay's pages |

`DRIFT` looks at every speed of either version at every load of either version. The change there is the new interpolation minus the old, rounded away from zero. A tie goes to the lowest load and then the lowest speed, and a table with no change has no line.

## When a request is refused
A refused request changes nothing and leaves the session open. A refused edit doesn't stop a later commit, so a script should read each reply before it sends `COMMIT`.

| `ERR …` | Why |
|-|-|
| `unknown` | The line is blank, or isn't a command. Commands are in capitals. |
| `args` | The command has the wrong number of arguments. |
| `bad` | An argument is malformed, a slope has a negative rise or a run of 0, or a table would limit itself. |
| `overflow` | A number that you gave, or a scaled cell, doesn't fit the sizes above. |
| `order` | An axis wouldn't increase strictly, or a range is backward. |
| `size` | There are too many or too few points or values, or a page would have over 1,000 lines. |
| `quantity` | You gave a speed axis for a load axis, or the reverse. |
| `empty` | The region has no cells, or the replay has no operating points. |
| `no_point` | The axis has no such point. |
| `exists axis\|table name` | That name is taken. |
| `missing axis\|table\|limit name…` | There's no such part. For `REPLAY`, `DRIFT` and `REVERT`, a table has to exist both now and at `BEGIN`. |
| `in_use table\|limit name…` | That part needs the one that you tried to drop. |
| `changed axis name` | You've changed an axis that the reverted table would need. The way round is above. |
| `no_session` | The command needs a session, so send `BEGIN` first. |
| `in_session` | You sent `BEGIN` with a session already open. |
| `no_replay` | There has been no replay since the draft or the points last changed. |
| `busy` | The server is stopping, or has too much work waiting. |
| `full` | A quota, or the server's memory, is used up. |

A commit can also be refused for these reasons.

| `ERR …` | Why |
|-|-|
| `conflict axis\|table\|limit name…` | Someone else has committed a change to a part that you changed, or one of you reshaped or dropped an axis of a table that the other edited or made. For a regridded table, its axes at both the start and the end of that session count. If only your edits to a table clash, `REVERT` it and commit the rest. Otherwise abort, and begin again. |
| `range table speed load value` | That cell is out of range. |
| `slope table speed\|load speed load step` | The step to that cell from the one before it is too steep. |
| `limit lower upper speed load excess` | The lower table is too high there, by `excess` rounded up. |
| `unsaved`, `uncertain` | The disk failed, or memory ran out. After `uncertain`, or no reply, the commit may or may not have been saved, so look at the tables. |

## When a connection is closed
A connection's session and operating points end with it. Before the server closes one, it says why.

| `BYE …` | Why |
|-|-|
| `idle` | You sent nothing for an hour, or a line took over 30 seconds to arrive. An unfinished line isn't run. |
| `too_long` | A line was over 64 KiB. |
| `full` | The server has no room for the connection. |
| `shutdown` | The server is stopping. If your request outlasts the shutdown, the connection may be reset instead. |

Outside a session, a line that isn't a command gets `ERR unknown` and closes the connection, so that a web page can't make a browser send commands. A blank line or a wrong number of arguments never closes it.

## When memory is short
`STET_MEMORY` sets the server's limit, as in `STET_MEMORY=256M`, which is enough with every quota full. Any request that there's no memory for gets `ERR full`, and a commit gets that, `ERR unsaved` or `ERR uncertain`. You keep your session, points and pages, and can try again once someone has committed or aborted.

A reset can't be wholly ruled out, because receiving a line and sending a reply take a little memory that can't be refused. Your connection can be reset, with no `ERR` or `BYE`, and its session and points lost:
- if the memory in use is within about 2 MB of seven eighths of the limit, or higher, while you're sending or being sent tens of kilobytes; or
- at any request, if it's over fifteen sixteenths.

Edits and points are refused from 70%, and a large commit at 80%, to keep clear of that. So it takes several clients' large requests at the same moment, or a limit well under 256 MB. Committed work is never at risk.

## Backing up and restoring
**Stop the server first,** with SIGTERM (`kill`), and wait for it to exit. That ends every open session, so have people commit beforehand.

To back up, copy the whole data folder to a name that isn't in use, and start the server again:

    cp -Rp data backup-1

To restore, move the data folder aside to a name that isn't in use, put a copy of the whole backup in its place, and start the server again:

    mv data replaced-1 && cp -Rp backup-1 data

The server is then at the backup's revision. Later commits are only in the folder that you moved aside, and their revision numbers will be used again. Never mix files from two copies.

The server doesn't notice if you change its folder while it's running, and **goes on confirming commits that you then lose.** If you replace the folder, they're written to the old one, and are missing at the next start. If you overwrite a file in it, the server may never start on that folder again. And a copy that's made while it's running may be incomplete or unusable.

## What's proved
`stet prove` shows that these hold for every input. The proofs suppose that there's enough memory and a working disk, since without those a valid request can be refused. They also take the word of Stet's store that it keeps what it's given.

**Tables and lookups**
- An axis always increases strictly. Every table matches its axes in size, and is on their current points.
- A lookup at a grid point returns exactly the stored integer. Any lookup is the nearest integer to the interpolation, and can't overflow.

**Edits**
- Each edit is accepted just when its specification in src/effects.stet allows, and changes only what that says.
- A refused request leaves your session, points and pages as they were. Only an edit, `COMMIT` or `ABORT` changes or ends a draft.
- `TABLE` and `SET` store the given values, in order. An edit to a region leaves the cells outside it alone.
- A scaled cell is the nearest integer to the exact product, and `SCALE` overflows only if one of those doesn't fit.
- A smoothed cell is the nearest integer to its weighted mean, and lies between the table's lowest and highest cells.
- A reshaped axis has just the points that you asked for, and a regridded table is on the axes that you named. Each resampled cell is what the old table gave there, so a cell whose point stayed keeps its value. Other tables and axes are untouched.
- Editing cells, reshaping and regridding leave every range, slope and limit in place, though the draft may then break one.

**Reverts**
- A reverted table has the axes, cells, range and slopes that it had at `BEGIN`, so every lookup gives what it gave then. Nothing else in the draft changes.
- The table then counts as not edited, unless you've edited one of its original axes.
- `REVERT` is refused only if the table is missing now or was at `BEGIN`, or if one of those axes is gone, has other points or has switched between speed and load.

**Replays and drift**
- `REPLAY` is never accepted with no operating points.
- No lookup in a compared table has changed by more than its `DRIFT` line says, or at all if it has no line.
- Each line has the real change at its speed and load. That's the largest on the two versions' points, with ties broken as above.
- `DRIFT` refuses a name only if one of the versions lacks that table.

**Conflicts**
- An axis, table or limit that you've edited, or dropped and made again, counts as changed. Only reverting that table, or dropping a part that's new in your session, undoes that.
- A commit loses neither your changes nor others'. It never joins one side's axis change with the other's edit to a table that began or ended on that axis.
- Your changes and others' are always merged, unless:
  - both sides changed the same axis, table or limit;
  - one side changed an axis, and the other made or edited a table on it;
  - you changed an axis, and a table records that others have since regridded it from there;
  - one side set a limit on a table that the other dropped; or
  - together they'd pass a quota.

**Commits**
- Only `COMMIT` saves anything, and it isn't confirmed unless the store says that it's saved. What's saved reads back as exactly what was merged and checked.
- A commit's check refuses only a calibration that breaks a range, a slope or a limit.
- Starting from an empty folder, every saved calibration obeys its ranges, slopes and limits. So no lookup in one, at any speed and load, breaks a range or a limit.

**The server**
- Every earlier reply has been sent before any request but a quick one is begun. The code that sends a reply holds back only a quick one's.
- No index or sum in the server's own code can fail, unless a count of edits, commits or a replay's differences passes 2^63.

## What's checked as it runs
Two things aren't proved, but are checked each time. One is that the saved axes, tables and limits agree with each other, which is checked on every commit and whenever they're put together again. The other is that a limit's excess or a drift fits in 64 bits.

## What's only tested
`stet test --scripts` tests the rest, which includes:
- parsing, a reply's words and numbers, and which reason and place a refusal gives;
- that `BEGIN` starts from the latest commit, that each edit reaches your draft and stays there, and that `LOOKUP` and `DRIFT` are given the right version and arguments;
- the other reading commands, `CHECK`, a replay's differences and pages, and the order of `DRIFT`'s lines;
- that a commit notices what several others in a row did, and that a table records the axes that it was regridded from (work that has since been dropped can go unnoticed, as NOTES.md explains);
- that a session with every edit taken back makes no new revision;
- that a commit is saved whole and survives a crash;
- that `COMMIT` and the long requests don't count as quick, and don't hold up other clients; and
- that a lack of memory leads to a refusal.

The tests compare the server with a plain model, race sessions, simulate disk faults and cancel long requests. Scripts run the built server with every quota full, and until it's out of memory and connections. They also follow the first session and the backup steps above.
