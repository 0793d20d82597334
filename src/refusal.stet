// Why records can't be settled. These are the library's only failures.
import time { Date }

pub type Refusal =
  | repeated_group(group: Text)
  | repeated_machine(serial: Text)
  | unknown_group(group: Text)
  | unknown_machine(serial: Text)
  | unknown_model(model: Text)
  | contract_too_long(group: Text)
  | early_amendment(group: Text, date: Date)
  | empty_amendment(group: Text, date: Date)
  | repeated_amendment(group: Text, date: Date)
  | already_in_service(serial: Text, date: Date)
  | not_in_service(serial: Text, date: Date)
  | early_collection(serial: Text, date: Date)
  | awaiting_collection(serial: Text, date: Date)
  | no_opening_reading(serial: Text, date: Date)
  | conflicting_readings(serial: Text, date: Date)
  | counter_went_back(serial: Text, date: Date)
  | printed_out_of_service(serial: Text, date: Date)
  | empty_correction(model: Text)
  | overlapping_corrections(model: Text, date: Date)
  | different_periods(group: Text)
  | lost_periods(group: Text)
  | too_large

pub Refusal is Shown {
  fn text(self) -> LogLine {
    match self {
      :repeated_group(group) => "group {group} has two contracts"
      :repeated_machine(serial) => "machine {serial} is listed twice"
      :unknown_group(group) => "group {group} is in the history, but has no contract"
      :unknown_machine(serial) => "machine {serial} is in the history, but isn't listed"
      :unknown_model(model) => "model {model} has a correction, but no machines"
      :contract_too_long(group) => "the contract for group {group} runs past the year 9999"
      :early_amendment(group, date) =>
        "group {group} has an amendment dated {date}, before its contract starts"
      :empty_amendment(group, date) =>
        "group {group} has an amendment dated {date} that gives neither a price nor an allowance"
      :repeated_amendment(group, date) => "group {group} has two amendments dated {date}"
      :already_in_service(serial, date) =>
        "machine {serial} enters service on {date}, but is already in service"
      :not_in_service(serial, date) =>
        "machine {serial} has a change on {date}, but isn't in service"
      :early_collection(serial, date) =>
        "machine {serial} is replaced on {date}, but is collected before that"
      :awaiting_collection(serial, date) =>
        "machine {serial} has a change on {date}, but has been replaced and isn't collected yet"
      :no_opening_reading(serial, date) =>
        "machine {serial} needs a reading on or before {date}, when it enters service"
      :conflicting_readings(serial, date) => "machine {serial} has different readings for {date}"
      :counter_went_back(serial, date) => "machine {serial} has a lower count on {date} than before"
      :printed_out_of_service(serial, date) =>
        "machine {serial} shows new pages on {date}, with no day in service since its last reading"
      :empty_correction(model) => "a correction for model {model} covers no days"
      :overlapping_corrections(model, date) => "model {model} has two corrections for {date}"
      :different_periods(group) =>
        "group {group} must have the same periods in the billed records and the new ones"
      :lost_periods(group) =>
        "group {group} has fewer periods than in the billed records before these"
      :too_large => "a total of pages or cents doesn't fit in 64 bits"
    }
  }
}

// The fault is in one of the earlier sets of records. `position` says which, counting from 1.
pub data EarlierRefusal { position: Size, cause: Refusal }

pub EarlierRefusal is Shown {
  fn text(self) -> LogLine { "in set {@position} of the earlier records, {@cause}" }
}
