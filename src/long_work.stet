// Work that may go through every table runs on a helper thread, while other clients are served.
import cores
import semaphore
import tasks
import ./edits { Edit }
import ./memory
import ./rejection { Rejection }
import ./session { Session }

// Edits that resample take turns, or several could each count on the same spare memory.
pub shared port ResampleTurns = semaphore.Semaphore

// Fails with `busy` if the server is stopping, or has too much work waiting.
pub fn compute<R: Copy + Owned>(work: pure fn() -> R fails Rejection) -> R {
  cores.compute(work) else fail Rejection.busy
}

// Returns the session after the edit, and the reply.
pub fn resample(session: Session, command: Edit) -> (Session, Text) {
  semaphore.with_permit(ResampleTurns, () => {
    if not memory.has_room_for_edit(session, command) { fail Rejection.full }
    compute(() => {
      var edited = copy session
      reply = edited.apply(command)
      (edited, reply)
    })
  }) catch tasks.CancelReason(_) {
    fail Rejection.busy
  }
}
