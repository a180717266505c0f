// What the shelf's claims are stated in: the most that could remain of any choice of dates.
part of shelf

// Any set of dates: those that are listed, or all of the others.
pub spec data Choice { listed: List<Date>, is_inverted: Bool }

spec fn Choice.has(self, date: Date) -> Bool { @listed.has(date) != @is_inverted }
spec fn all_dates() -> Choice { Choice { listed: [], is_inverted: true } }
spec fn among(dates: [Date]) -> Choice { Choice { listed: dates, is_inverted: false } }
spec fn Choice.others(self) -> Choice { Choice { listed: @listed, is_inverted: not @is_inverted } }

// The most that could remain of the chosen dates together.
spec fn rank(lots: [Lot], choice: Choice) -> Int {
  claim result >= 0

  last = lots.last() else return 0
  earlier = rank(lots[..lots.size - 1], choice)
  min(if choice.has(last.date) { earlier + last.units } else { earlier }, last.ceiling)
}

proof fn rank_splits(lots: [Lot], choice: Choice) {
  claim rank(lots, all_dates()) <= rank(lots, choice) + rank(lots, choice.others())
}

spec fn Choice.plus(self, date: Date) -> Choice {
  opaque

  claim every each: Date { result.has(each) == (@has(each) or each == date) }

  listed = if @is_inverted { @listed.filter(each => each != date) } else { @listed + [date] }
  Choice { listed, is_inverted: @is_inverted }
}

spec fn Choice.minus(self, date: Date) -> Choice {
  opaque

  claim every each: Date { result.has(each) == (@has(each) and each != date) }

  @others().plus(date).others()
}

proof fn rank_of_nothing(lots: [Lot], choice: Choice) {
  require every date: Date { not choice.has(date) }
  claim rank(lots, choice) == 0
}

// What could remain of the chosen dates, once `units` of `date` are known to have been there and
// have been taken away.
spec fn rank_without(lots: [Lot], choice: Choice, date: Date, units: Int) -> Int {
  min(rank(lots, choice), rank(lots, choice.plus(date)) - units)
}

proof fn plus_grows(lots: [Lot], date: Date) {
  claim every choice: Choice {
    rank(lots, choice) <= rank(lots, choice.plus(date))
      and rank(lots, among([date])) <= rank(lots, choice.plus(date))
      and if choice.has(date) { rank(lots, choice.plus(date)) == rank(lots, choice) }
  }
}

spec fn units_in(goods: Goods, choice: Choice) -> Int {
  if choice.has(goods.date) { goods.units } else { 0 }
}

proof fn rank_grows(lots: [Lot], fewer: Choice, more: Choice) {
  require every date: Date {
    if fewer.has(date) { more.has(date) }
  }

  claim rank(lots, fewer) <= rank(lots, more)
}

proof fn lots_remain(lots: [Lot], date: Date) {
  require every lot in lots { lot.units > 0 and lot.ceiling > 0 }
  claim (rank(lots, among([date])) > 0) == any lot in lots { lot.date == date }
}
