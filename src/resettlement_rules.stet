// What it means for a resettlement to be right after earlier ones. `resettle_after` claims this.
part of fleet

// Each customer is credited the fall from what they had paid under the earlier records.
spec fn Resettlement.comes_after(self, earlier: [Records], latest: Records) -> Bool {
  any before: past.Past {
    before.is_of(earlier, latest, @billed, @rebuilt)
      and credits_since(@credits, before.billings(), @rebuilt)
  }
}

// The recounted and shifted machines come from each side's pages in the last records' periods.
spec fn Resettlement.compares_pages(self, last: Records, latest: Records) -> Bool {
  any before: CountedSettlement, now: CountedSettlement, compared: Extent {
    compared.is_of(last.contracts)
      and before.is_of(last, compared)
      and now.is_of(latest, compared)
      and identical(before.settlement, @billed)
      and identical(now.settlement, @rebuilt)
      and recount.are_recounts(@recounted, before.compared_pages, now.compared_pages)
      and shift.are_shifts(@shifted, before.compared_pages, now.compared_pages)
  }
}
