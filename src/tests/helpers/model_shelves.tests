// For the tests that work out a Shelf of their own, and compare the server's limits with it.
import time
import ../../shelf { Goods, Shelf }

pub type Few = Int where 1 <= it <= 4

pub fn march_date(day: time.Day) -> time.Date { time.Date { year: 2027, month: 3, day } }
pub fn dated(day: time.Day, units: shelf.Count) -> Goods { Goods { date: march_date(day), units } }

// The days of March that could be on the shelf. No model goes past the 4th.
pub fn possible_days(stock: Shelf) -> List<time.Day> {
  days: List<time.Day> = [1, 2, 3, 4]
  days.filter(day => stock.limits(march_date(day)).most > 0)
}

// As `limits_in` shows them.
pub fn shown_limits(stock: Shelf, days: [time.Day]) -> Text {
  days
    .map(day => {
      limits = stock.limits(march_date(day))
      "{day}:{limits.least}-{limits.most}"
    })
    .join(" ")
}
