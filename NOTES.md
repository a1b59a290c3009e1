# Notes

## Open questions
SPEC.md is a short brief. These are the choices that its owner is most likely to want changed.
- **How wide are the controller's numbers?** Cells are taken to be signed 32-bit integers, and axis points unsigned 16-bit ones. A value that doesn't fit is what "overflowing" means.
- **Where does a limit between two tables apply?** At every operating point, and not only at the limited table's grid points, since the two may have different axes.
- **Who may connect?** The brief names no users, so there's no sign-in, and the server listens only on this machine.

## Rules that must always hold
1. An axis always increases strictly, and every table matches its axes in size.
2. A lookup at a grid point returns exactly the stored integer.
3. Moving an axis point resamples every table that uses the axis, and touches no other.
4. Nobody's committed work is overwritten unseen. In particular, an axis change conflicts with concurrent edits to any table using it, whichever is committed first.
5. A value that overflows is refused, never wrapped or clamped, and a refused request changes nothing.
6. Nothing is committed that breaks a range, a slope or a limit that one table places on another.
7. A commit is saved whole or not at all, and one that was confirmed survives a crash.
