// Why a set of records can't be settled. This is the library's only failure.
import time { Date }

pub type Refusal =
  | already_in_service(serial: Text, date: Date)
  | not_in_service(serial: Text, date: Date)
  | too_large

pub Refusal is Shown {
  fn text(self) -> LogLine {
    match self {
      :already_in_service(serial, date) =>
        "machine {serial} enters service on {date}, but is already in service"
      :not_in_service(serial, date) =>
        "machine {serial} has a change on {date}, but isn't in service"
      :too_large => "a total of pages or cents doesn't fit in 64 bits"
    }
  }
}
