fn march(day: time.Day) -> Date { Date { year: 2027, month: 3, day } }

fn Shelf.range(self, day: time.Day) -> (Int, Int) {
  limits = @limits(march(day))
  (limits.least, limits.most)
}

fn goods(day: time.Day, units: Count) -> Goods { Goods { date: march(day), units } }

fn stocked(deliveries: [Goods]) -> Shelf {
  var shelf = Shelf()
  for delivery in deliveries { shelf.add(delivery) }
  shelf
}

test "a sale could have come from any date" {
  var shelf = stocked([goods(1, 10), goods(2, 6)])
  shelf.sell(8)
  expect shelf.range(1) == (2, 8) and shelf.range(2) == (0, 6) and shelf.total() == 8
}

test "a sale can't have come from a later delivery" {
  var shelf = stocked([goods(1, 10)])
  shelf.sell(7)
  shelf.add(goods(2, 10))
  expect shelf.range(1) == (3, 3) and shelf.range(2) == (10, 10)
}

test "selling more than was delivered calls for a full count" {
  var shelf = stocked([goods(1, 10)])
  shelf.sell(10)
  expect shelf.dates().is_empty() and not shelf.needs_full_count
  shelf.sell(1)
  expect shelf.range(1) == (0, 0) and shelf.needs_full_count
}

// ## A plain model
// It lists every shelf that could have come about, as the units of each of three dates.

type World = [Int; 3]
type Which = Int where 0 <= it <= 2
type Few = Int where 0 <= it <= 4
type Action = deliver(Which, Few) | sell(Few)

fn date_of(which: Int) -> Date { march(which + 1) }

fn changed(world: World, which: Int, by: Int) -> World {
  var next = world
  next[which] += by
  next
}

fn after_one_sale(worlds: Set<World>) -> Set<World> {
  var next = Set<World>()
  for world in worlds {
    for which in 0..3 {
      if world[which] > 0 { next.add(changed(world, which, -1)) }
    }
  }

  if next.is_empty() { Set.of([[0, 0, 0]]) } else { next }
}

fn expect_limits_of_worlds(shelf: Shelf, worlds: Set<World>) {
  choices: List<List<Int>> = [[0], [1], [2], [0, 1], [0, 2], [1, 2], [0, 1, 2]]
  for chosen in choices {
    sums = worlds.map(world => chosen.sum(which => world[which]))
    limits = shelf.limits_of(date => chosen.has(date.day - 1))
    expect sums.min() == some(limits.least) and sums.max() == some(limits.most)
  }

  possible = [0, 1, 2].filter(which => worlds.any(world => world[which] > 0))
  expect shelf.dates() == possible.map(which => date_of(which))
}

type Actions = List<Action> where it.size <= 24

test "the limits are exactly the least and the most of all possible shelves" (actions: Actions) {
  var shelf = Shelf(), worlds: Set<World> = Set.of([[0, 0, 0]])
  for action in actions {
    match action {
      :deliver(which, units) => {
        shelf.add(Goods { date: date_of(which), units })
        worlds = Set.of(worlds.map(world => changed(world, which, units)))
      }
      :sell(units) => {
        shelf.sell(units)
        for _ in 0..units { worlds = after_one_sale(worlds) }
      }
    }

    expect_limits_of_worlds(shelf, worlds)
  }
}
