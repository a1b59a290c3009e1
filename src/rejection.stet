// Why a request was rejected. The client gets "ERR" and the rejection's text.
import ./numbers { Name }

pub type Rejection =
  | unknown       // There's no such command.
  | args          // The command has the wrong number of arguments.
  | bad           // An argument is malformed.
  | overflow      // A number doesn't fit the controller.
  | order         // An axis wouldn't increase strictly.
  | size          // There are too many or too few points or values.
  | quantity      // A speed axis was given for a load axis, or the reverse.
  | exists(Name)  // That name is taken.
  | full          // A quota, or the server's memory, is used up.
  | unsaved       // The change couldn't be saved.
  | uncertain     // The disk failed, and the change may or may not have been saved.

pub fn Rejection.words(self) -> Text {
  match self {
    :unknown => "unknown"
    :args => "args"
    :bad => "bad"
    :overflow => "overflow"
    :order => "order"
    :size => "size"
    :quantity => "quantity"
    :exists(name) => "exists {name}"
    :full => "full"
    :unsaved => "unsaved"
    :uncertain => "uncertain"
  }
}
