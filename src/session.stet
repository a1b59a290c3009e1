// A client's edits, from BEGIN until they're committed.
import ./calibration { Calibration }
import ./edits { Edit }
import ./effects { touches, touches_table }
import ./numbers { Name }
import ./rejection { Part }
import ./replay { Report }

// `base` is the committed version that the session began from, and `draft` has its edits. `report`
// is dropped when the draft or the points change, so a page is never out of date.
pub type Session {
  pub readonly base: Calibration,
  pub readonly draft: Calibration,
  pub readonly report: Report? = none,
}
  claim @base.last_version <= @draft.last_version
  // No later command can make an edited table look unedited.
  claim every method {
    identical(@base, old @base) and every name: Name {
      if (old self).has_edited(name) { @has_edited(name) }
    }
  }

// The draft has no such table, or has one that's newer than any in the base.
pub spec fn Session.has_edited(self, name: Name) -> Bool {
  @draft.tables.get(name) is not some(table) or table.version > @base.last_version
}

// The merge finds a session's edits by comparing its draft with its base, and so it misses none.
// A table that's in neither was made and dropped again, which leaves nothing to merge.
pub proof fn edited_table_differs(session: Session, name: Name) {
  require session.has_edited(name), session.base.tables.has(name) or session.draft.tables.has(name)

  claim session.draft.tables.get(name) != session.base.tables.get(name)
}

// If the base has this part, the draft differs from it there.
pub spec fn Session.shows_edit(self, part: Part) -> Bool {
  match part {
    :axis(name) => not @base.axes.has(name) or @draft.axes.get(name) != @base.axes.get(name)
    :table(name) => not @base.tables.has(name) or @draft.tables.get(name) != @base.tables.get(name)
    :limit(pair) => not @base.limits.has(pair) or @draft.limits.get(pair) != @base.limits.get(pair)
  }
}

pub fn Session.new(committed: Calibration) -> Session {
  claim identical(result.base, committed) and identical(result.draft, committed)

  Session { base: committed, draft: committed }
}

// Returns the reply.
pub fn Session.apply(edit self, command: Edit) -> Text {
  claim if fails { identical(self, old self) }
  claim if succeeds {
    every name: Name {
      if touches_table(old @draft, command, name) { @has_edited(name) }
    }
  }

  claim if succeeds {
    every part: Part {
      if touches(old @draft, command, part) { @shows_edit(part) }
    }
  }

  reply = edits.apply(edit @draft, command)
  @report = none
  reply
}

pub fn Session.set_report(edit self, take report: Report?) { @report = report }
