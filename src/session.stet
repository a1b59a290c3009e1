// A client's edits, from BEGIN until they're committed.
import ./calibration { Calibration }
import ./edits { Edit }
import ./effects { reverts, touches }
import ./numbers { Name, Point }
import ./rejection { Part }
import ./replay { Report }

// `base` is the committed version that the session began from, and `draft` has its edits. `report`
// is dropped when the draft or the points change, so a page is never out of date.
pub type Session {
  pub readonly base: Frozen<Calibration>,
  pub readonly draft: Calibration,
  pub readonly report: Frozen<Report>? = none,
}
  claim @base.last_version <= @draft.last_version
  // No later command can make an edited part look unedited, unless it's a table that's put back.
  claim every method {
    identical(@base, old @base) and every part: Part {
      if (old self).has_edited(part) { @has_edited(part) or @is_original_table(part) }
    }
  }

// The draft has no such part, or has one that's newer than any in the base.
pub spec fn Session.has_edited(self, part: Part) -> Bool {
  @draft.version_of(part) is not some(version) or version > @base.last_version
}

pub spec fn Session.is_original_table(self, part: Part) -> Bool {
  part is :table(name) and @draft.tables.get(name) == @base.tables.get(name)
}

// The merge finds a session's edits by comparing its draft with its base, and so it misses none.
// A part that's in neither was made and dropped again, which leaves nothing to merge.
pub proof fn edited_part_differs(session: Session, part: Part) {
  require session.has_edited(part)
  require session.base.version_of(part) is not none or session.draft.version_of(part) is not none

  claim match part {
    :axis(name) => session.draft.axes.get(name) != session.base.axes.get(name)
    :table(name) => session.draft.tables.get(name) != session.base.tables.get(name)
    :limit(pair) => session.draft.limits.get(pair) != session.base.limits.get(pair)
  }
}

pub fn Session.new(committed: Calibration) -> Session {
  claim identical(result.base.value, committed) and identical(result.draft, committed)

  Session { base: Frozen.of(committed), draft: committed }
}

// Returns the reply.
pub fn Session.apply(edit self, command: Edit) -> Text {
  claim if fails { identical(self, old self) }

  // Only a REVERT takes an edit back, and only for its own table.
  claim if succeeds {
    every part: Part {
      if not reverts(command, part)
          and ((old self).has_edited(part) or touches(old @draft, command, part)) {
        @has_edited(part)
      }
    }
  }

  // After a REVERT, every lookup in its table gives what it gave at BEGIN.
  claim if succeeds and command is :revert(name) {
    @base.tables.get(name) is some(original)
      and @draft.tables.get(name) is some(now)
      and every speed: Point {
        every load: Point {
          now.grid.lookup(speed, load) == original.grid.lookup(speed, load)
        }
      }
  }

  // It loses no work on anything else.
  claim if command is :revert(name) {
    identical(@draft.axes, old @draft.axes)
      and identical(@draft.limits, old @draft.limits)
      and every other: Name {
        other == name or @draft.tables.get(other) == (old @draft.tables).get(other)
      }
  }

  claim if succeeds { @report is none }

  reply = edits.apply(edit @draft, @base, command)
  @report = none
  reply
}

pub fn Session.set_report(edit self, take report: Frozen<Report>?) { @report = report }
