// CHECK and COMMIT, which merge a session with the latest commit.
import error
import tasks
import server/rules
import server/saved_state
import ./calibration { Calibration }
import ./checks
import ./memory
import ./merge { merge }
import ./queries
import ./rejection { Rejection }
import ./session { Session }
import ./state { State, database }

// Lists every rule that a commit would break now.
pub fn check(session: Session, latest: Calibration) -> Text {
  violations = checks.find_violations(latest, merge(session.base, session.draft, latest))
  queries.listing(violations.map(violation => violation.words()))
}

// Returns the new revision, once it's on disk.
pub fn commit(session: Session) -> Int {
  claim before State.commit(_, base, draft) {
    identical(base, session.base.value) and identical(draft, session.draft)
  }

  claim if succeeds { saved_state.Database.change returned _ }
  claim if succeeds {
    any State.commit(_, _, _) returned revision { revision == result }
  }

  // This task is inside the one that `Client.answer` starts. That one keeps the client safe, but
  // may use all the memory that's left, and a stop there means `full`. This one has a lower limit,
  // which keeps other clients safe, and a stop here means `unsaved`.
  tasks.isolated(limits: memory.limits_for_commit(), () => {
    database.change(
      rules.no_caller(),
      (state, _) => state.commit(session.base, session.draft),
    ) catch error.Error(failure) {
      Log.line("can't save a commit: {failure}")
      fail if failure.had_no_effect() { Rejection.unsaved } else { Rejection.uncertain }
    }
  }) catch tasks.StopReport(stop) {
    fail if stop.had_side_effect { Rejection.uncertain } else { Rejection.unsaved }
  }
}
