// Why a request was rejected. The client gets "ERR" and the rejection's words.
import ./axis { Quantity }
import ./numbers { Cell, Name, OperatingPoint, Pair }

// A part of a calibration.
pub type Part = axis(Name) | table(Name) | limit(Pair)

// A rule that a calibration breaks, and a place where it does.
pub type Violation =
  | range(table: Name, at: OperatingPoint, value: Cell)
  | slope(table: Name, along: Quantity, at: OperatingPoint, step: Int)
  | limit(pair: Pair, at: OperatingPoint, excess: Int)

pub type Rejection =
  | unknown             // There's no such command.
  | blank               // The line has no words. The client is told "unknown".
  | args                // The command has the wrong number of arguments.
  | bad                 // An argument is malformed.
  | overflow            // A number doesn't fit the controller.
  | order               // An axis wouldn't increase strictly, or a range is backward.
  | size                // There are too many or too few points or values.
  | quantity            // A speed axis was given for a load axis, or the reverse.
  | empty               // The region has no cells, or the replay has no operating points.
  | no_point            // The axis has no such point.
  | exists(Part)        // That name is taken.
  | missing(Part)       // Nothing has that name.
  | in_use(Part)        // This part needs the one that was to be dropped.
  | changed(Part)       // The session has changed an axis that the reverted table would need.
  | conflict(Part)      // Another commit has changed this part, or one that it depends on.
  | unsound(Violation)  // The commit would break a rule.
  | no_session          // The command needs a session, and none is open.
  | in_session          // A session is already open.
  | no_replay           // There has been no replay since the draft or the points last changed.
  | busy                // The server is stopping, or has too much work waiting.
  | full                // A quota, or the server's memory, is used up.
  | unsaved             // The change couldn't be saved.
  | uncertain           // Saving failed partway, and the change may or may not have been saved.

fn Part.words(self) -> Text {
  match self {
    :axis(name) => "axis {name}"
    :table(name) => "table {name}"
    :limit(pair) => "limit {pair.lower} {pair.upper}"
  }
}

pub fn Violation.words(self) -> Text {
  match self {
    :range(table, at, value) => "range {table} {at.speed} {at.load} {value}"
    :slope(table, along, at, step) => "slope {table} {along.name} {at.speed} {at.load} {step}"
    :limit(pair, at, excess) => "limit {pair.lower} {pair.upper} {at.speed} {at.load} {excess}"
  }
}

pub fn Rejection.words(self) -> Text {
  match self {
    :unknown | :blank => "unknown"
    :args => "args"
    :bad => "bad"
    :overflow => "overflow"
    :order => "order"
    :size => "size"
    :quantity => "quantity"
    :empty => "empty"
    :no_point => "no_point"
    :exists(part) => "exists {part.words()}"
    :missing(part) => "missing {part.words()}"
    :in_use(part) => "in_use {part.words()}"
    :changed(part) => "changed {part.words()}"
    :conflict(part) => "conflict {part.words()}"
    :unsound(violation) => violation.words()
    :no_session => "no_session"
    :in_session => "in_session"
    :no_replay => "no_replay"
    :busy => "busy"
    :full => "full"
    :unsaved => "unsaved"
    :uncertain => "uncertain"
  }
}
