// What the server keeps for one connection, and the requests that use it. A session's edits stay
// here until they're committed, so they end with the connection.
import tasks
import ./commits
import ./drift { drift }
import ./edits { Edit }
import ./long_work { compute, resample }
import ./memory
import ./numbers { Name, OperatingPoint }
import ./protocol { Request }
import ./queries
import ./rejection { Rejection }
import ./replay { replay }
import ./session { Session }
import ./state { database }

const max_operating_points = 100_000
const max_kept_differences = 10_000

// Outside a session this holds no tables, or each idle client would keep an old version in memory.
// All that it holds is Frozen, since the rules in memory.stet count only that, and since a
// connection with much memory of its own is ended when memory is short.
pub type Client { session: Session? = none, points: Frozen<Set<OperatingPoint>> = Frozen.of(Set()) }

pub fn Client.new() -> Client { Client {} }

pub fn Client.is_in_session(self) -> Bool { @session is not none }

// Carries out a line, and returns the reply with its newline. Running out of memory ends a task, so
// all of the work is done in a new one, on a copy of the client.
pub fn Client.answer(edit self, line: [u8]) -> Frozen<Text> {
  // However it's refused, a request leaves the session, the points and the pages as they were.
  claim if fails { identical(self, old self) }

  (after, reply) = tasks.isolated(() => {
    var client = copy self
    text = client.respond(protocol.parse(line))
    (client, Frozen.of(text + "\n"))
  }) catch tasks.StopReport(stop) {
    fail memory.rejection_after(stop)
  }

  self = after
  reply
}

// Returns the reply.
fn Client.respond(edit self, request: Request) -> Text {
  // Only an edit changes a draft, and only COMMIT and ABORT end a session.
  claim if request is not (:change(_) | :commit | :abort) and old @session is some(was) {
    @session is some(now) and identical(now.base, was.base) and identical(now.draft, was.draft)
  }

  // Only COMMIT saves anything. It commits the open session, and isn't confirmed unless that works.
  claim before commits.commit(session) {
    request is :commit and identical(old @session, some(session))
  }

  claim if request is :commit and succeeds { commits.commit returned _ }

  // REPLAY never says that nothing changed just because it had no points.
  claim if request is :replay(_) and succeeds { @points.size > 0 }

  match request {
    :query(query) => {
      if @session is some(session) { return queries.run(session.draft, query) }
      queries.run_on_saved(database.state(), query)
    }
    :begin => {
      if @is_in_session() { fail Rejection.in_session }
      state = database.state()
      @session = Session(state.calibration())
      "OK {state.revision}"
    }
    :change(command) => @change(command)
    :check => {
      session = @session else fail Rejection.no_session
      state = database.state()
      compute(() => commits.check(session, state.calibration()))
    }
    :commit => {
      revision = commits.commit(@session else fail Rejection.no_session)
      @session = none
      "OK {revision}"
    }
    :abort => {
      if not @is_in_session() { fail Rejection.no_session }
      @session = none
      "OK"
    }
    :add_points(points) => {
      @add_points(points)
      "OK {@points.size}"
    }
    :clear_points => {
      @points = Frozen.of(Set())
      @drop_report()
      "OK"
    }
    :replay(tables) => @replay(tables)
    :drift(tables) => {
      session = @session else fail Rejection.no_session
      compute(
        () => queries.listing(drift(session.base, session.draft, tables).map(line => line.words()))
      )
    }
    :page(skip, count) => {
      session = @session else fail Rejection.no_session
      report = session.report else fail Rejection.no_replay
      queries.listing(report.page(skip, count))
    }
  }
}

fn Client.change(edit self, command: Edit) -> Text {
  edit session = @session else fail Rejection.no_session
  if command is :reshape(_, _) | :regrid(_, _, _) {
    (edited, reply) = resample(session, command)
    session = edited
    return reply
  }

  if not memory.has_room_for_edit(session, command) { fail Rejection.full }
  session.apply(command)
}

fn Client.add_points(edit self, points: [OperatingPoint]) {
  fresh = Set.of(points.filter(point => not @points.has(point)))
  if @points.size + fresh.size > max_operating_points or not memory.has_room_for_points() {
    fail Rejection.full
  }

  @points.edit_value(all => all.add_all(fresh))
  if not fresh.is_empty() { @drop_report() }
}

fn Client.drop_report(edit self) {
  if edit @session is some(session) { session.set_report(none) }
}

fn Client.replay(edit self, tables: [Name]) -> Text {
  edit session = @session else fail Rejection.no_session
  report = compute(() => replay(session.base, session.draft, tables, @points, max_kept_differences))
  reply = "OK {report.kept()} {report.total}"
  session.set_report(Frozen.of(report))
  reply
}
