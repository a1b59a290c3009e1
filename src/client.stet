// What the server keeps for one connection, and the requests that use it. A session's edits stay
// here until they're committed, so they end with the connection.
import error
import server/config
import server/rules
import ./calibration { Calibration }
import ./checks
import ./edits
import ./merge { merge }
import ./protocol { Request }
import ./queries
import ./rejection { Rejection }
import ./state { database }

// `base` is the committed version that the session began from, and `draft` has its edits.
data Session { base: Calibration, draft: Calibration }

pub type Client {
  session: Session? = none,
  // The last commit that this client read, which saves putting it together for each lookup.
  committed: Calibration = Calibration.empty(),
  revision: Int = 0,
}

pub fn Client.new() -> Client { Client {} }

pub fn Client.is_in_session(self) -> Bool { @session is not none }

// Returns the reply.
pub fn Client.respond(edit self, request: Request) -> Text {
  match request {
    :query(query) => {
      if @session is some(session) { return queries.run(session.draft, query) }
      @catch_up()
      queries.run(@committed, query)
    }
    :begin => {
      if @is_in_session() { fail Rejection.in_session }
      @catch_up()
      @session = Session { base: @committed, draft: @committed }
      "OK {@revision}"
    }
    :change(command) => {
      edit session = @session else fail Rejection.no_session
      if not config.has_memory_for_growth() { fail Rejection.full }
      edits.apply(edit session.draft, command)
    }
    :check => {
      @catch_up()
      session = @session else fail Rejection.no_session
      violations =
        checks.find_violations(@committed, merge(session.base, session.draft, @committed))
      queries.listing(violations.map(violation => violation.words()))
    }
    :commit => {
      revision = commit(@session else fail Rejection.no_session)
      @session = none
      "OK {revision}"
    }
    :abort => {
      if not @is_in_session() { fail Rejection.no_session }
      @session = none
      "OK"
    }
  }
}

fn Client.catch_up(edit self) {
  state = database.state()
  if state.revision != @revision {
    @committed = state.calibration()
    @revision = state.revision
  }
}

// Returns the new revision, once it's on disk.
fn commit(session: Session) -> Int {
  database.change(
    rules.no_caller(),
    (state, _) => state.commit(session.base, session.draft),
  ) catch error.Error(failure) {
    Log.line("can't save a commit: {failure}")
    fail if failure.had_no_effect() { Rejection.unsaved } else { Rejection.uncertain }
  }
}
