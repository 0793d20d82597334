// Why a set of records can't be settled. This is the library's only failure.

pub type Refusal = | too_large

pub Refusal is Shown {
  fn text(self) -> LogLine {
    match self {
      :too_large => "a total of pages or cents doesn't fit in 64 bits"
    }
  }
}
