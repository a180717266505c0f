// What the shelf's claims are stated in: the most that could remain of any choice of dates.
part of shelf

// Any set of dates: those that are listed, or all of the others.
pub spec data Choice { listed: List<Date>, is_inverted: Bool }

spec fn Choice.has(self, date: Date) -> Bool { @listed.has(date) != @is_inverted }
spec fn all_dates() -> Choice { Choice { listed: [], is_inverted: true } }
spec fn among(dates: [Date]) -> Choice { Choice { listed: dates, is_inverted: false } }
spec fn Choice.others(self) -> Choice { Choice { listed: @listed, is_inverted: not @is_inverted } }

// The most that could remain of the chosen dates together.
spec fn rank(lots: [Lot], choice: Choice) -> Int {
  claim result >= 0

  last = lots.last() else return 0
  earlier = rank(lots[..lots.size - 1], choice)
  min(if choice.has(last.date) { earlier + last.units } else { earlier }, last.ceiling)
}

proof fn rank_splits(lots: [Lot], choice: Choice) {
  claim rank(lots, all_dates()) <= rank(lots, choice) + rank(lots, choice.others())
}

proof fn rank_needs_a_lot(lots: [Lot], date: Date) {
  claim if rank(lots, among([date])) > 0 {
    any lot in lots { lot.date == date }
  }
}
