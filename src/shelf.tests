import ./shelf_check { Check, DateCount }

fn march(day: time.Day) -> Date { Date { year: 2027, month: 3, day } }

fn Shelf.range(self, day: time.Day) -> (Int, Int) {
  limits = @limits(march(day))
  (limits.least, limits.most)
}

fn goods(day: time.Day, units: Count) -> Goods { Goods { date: march(day), units } }

test "a sale could have come from any date" {
  var shelf = Shelf.holding([goods(1, 10), goods(2, 6)])
  shelf.sell(8)
  expect shelf.range(1) == (2, 8) and shelf.range(2) == (0, 6) and shelf.total() == 8
}

test "a sale can't have come from a later delivery" {
  var shelf = Shelf.holding([goods(1, 10)])
  shelf.sell(7)
  shelf.add(goods(2, 10))
  expect shelf.range(1) == (3, 3) and shelf.range(2) == (10, 10)
}

test "selling more than was delivered calls for a full count" {
  var shelf = Shelf.holding([goods(1, 10)])
  shelf.sell(10)
  expect shelf.dates().is_empty() and not shelf.needs_full_count
  shelf.sell(1)
  expect shelf.range(1) == (0, 0) and shelf.needs_full_count
}

test "counting one date says where the sales came from" {
  var shelf = Shelf.holding([goods(1, 10), goods(2, 10)])
  shelf.sell(15)
  for day in [3, 4] { shelf.apply(:delivered(goods(day, 10))) }
  shelf.sell(10)
  expect shelf.range(2) == (0, 5)

  // Only five units were left before the last deliveries, and these are all of them.
  shelf.apply(:counted(goods(1, 5)))
  expect shelf.range(1) == (5, 5) and shelf.range(2) == (0, 0) and shelf.range(3) == (0, 10)
}

test "waste shows that its goods weren't sold" {
  var shelf = Shelf.holding([goods(1, 10), goods(2, 10)])
  shelf.sell(10)
  shelf.apply(:wasted(goods(1, 7)))
  expect shelf.range(1) == (0, 3) and shelf.range(2) == (0, 3)
}

test "a count is believed over the records, and too few or too many call for a full count" {
  var shelf = Shelf.holding([goods(1, 10), goods(2, 10)])
  units = each(9, 11)
  shelf.apply(:counted(goods(1, units)))
  expect shelf.range(1) == (units, units) and shelf.range(2) == (10, 10) and shelf.needs_full_count
  shelf.apply(:fully_counted(FullCount { found: [goods(2, 12)] }))
  expect shelf.range(1) == (0, 0) and shelf.range(2) == (12, 12) and not shelf.needs_full_count
}

// ## A plain model
// It lists every shelf that could have come about, as the units of each of three dates.

type World = [Int; 3]
type Which = Int where 0 <= it <= 2
type Few = Int where 0 <= it <= 4
type Action = deliver(Which, Few) | sell(Few) | waste(Which, Few) | count(Which, Few)

fn date_of(which: Int) -> Date { march(which + 1) }

fn changed(world: World, which: Int, by: Int) -> World {
  var next = world
  next[which] += by
  next
}

fn after_one_sale(worlds: Set<World>) -> Set<World> {
  var next = Set<World>()
  for world in worlds {
    for which in 0..3 {
      if world[which] > 0 { next.add(changed(world, which, -1)) }
    }
  }

  if next.is_empty() { Set.of([[0, 0, 0]]) } else { next }
}

// Keeps the worlds that need the least to have gone unrecorded.
fn closest(worlds: Set<World>, distance: fn(World) -> Int) -> List<World> {
  best = worlds.map(world => distance(world)).min()
  worlds.keys().filter(world => some(distance(world)) == best)
}

fn expect_limits_of_worlds(shelf: Shelf, worlds: Set<World>) {
  choices: List<List<Int>> = [[0], [1], [2], [0, 1], [0, 2], [1, 2], [0, 1, 2]]
  for chosen in choices {
    sums = worlds.map(world => chosen.sum(which => world[which]))
    limits = shelf.limits_of(chosen.map(which => date_of(which)))
    expect sums.min() == some(limits.least) and sums.max() == some(limits.most)
  }

  possible = [0, 1, 2].filter(which => worlds.any(world => world[which] > 0))
  expect shelf.dates() == possible.map(which => date_of(which))
}

type Actions = List<Action> where it.size <= 24

test "the limits are exactly the least and the most of all possible shelves" (actions: Actions) {
  var shelf = Shelf(), worlds: Set<World> = Set.of([[0, 0, 0]]), is_unexplained = false
  for action in actions {
    match action {
      :deliver(which, units) => {
        shelf.apply(:delivered(Goods { date: date_of(which), units }))
        worlds = Set.of(worlds.map(world => changed(world, which, units)))
      }
      :sell(units) => {
        shelf.sell(units)
        if worlds.all(world => world.sum() < units) { is_unexplained = true }
        for _ in 0..units { worlds = after_one_sale(worlds) }
      }
      :waste(which, units) => {
        shelf.apply(:wasted(Goods { date: date_of(which), units }))
        if worlds.all(world => world[which] < units) { is_unexplained = true }
        fitting = closest(worlds, world => max(units - world[which], 0))
        worlds = Set.of(fitting.map(world => changed(world, which, -min(units, world[which]))))
      }
      :count(which, units) => {
        shelf.apply(:counted(Goods { date: date_of(which), units }))
        if worlds.all(world => world[which] != units) { is_unexplained = true }
        fitting = closest(worlds, world => (units - world[which]).abs())
        worlds = Set.of(fitting.map(world => changed(world, which, units - world[which])))
      }
    }

    expect_limits_of_worlds(shelf, worlds)
    expect shelf.needs_full_count == is_unexplained
  }
}

// Each is a delivery, and then the units that were sold before the next.
type Trading = List<(Which, Few, Few)> where it.size <= 5

const orders: List<[Which; 3]> = [[0, 1, 2], [0, 2, 1], [1, 0, 2], [1, 2, 0], [2, 0, 1], [2, 1, 0]]

test "a check asks for a full count just if it isn't full, and no possible shelf fits it" (
  trading: Trading,
  is_counted: [Bool; 3],
  wasted: [Few; 3],
) {
  var shelf = Shelf(), worlds: Set<World> = Set.of([[0, 0, 0]])
  for (which, units, wanted) in trading {
    shelf.apply(:delivered(Goods { date: date_of(which), units }))
    worlds = Set.of(worlds.map(world => changed(world, which, units)))
    sold = min(wanted, shelf.total())
    shelf.sell(sold)
    for _ in 0..sold { worlds = after_one_sale(worlds) }
  }

  // These are all the possible shelves, and those that are a unit away from one.
  var findings = copy worlds
  for world in worlds {
    for which in 0..3 {
      findings.add(changed(world, which, 1))
      if world[which] > 0 { findings.add(changed(world, which, -1)) }
    }
  }

  for found in findings {
    for order in orders {
      counted = order.filter(which => is_counted[which])
      counts = counted.map(which => {
        taken_off = min(wasted[which], found[which])
        DateCount { date: date_of(which), units: found[which] - taken_off, wasted: taken_off }
      })

      fits = worlds.any(world => counted.all(which => world[which] == found[which]))
      expect shelf.after_events(Check { counts }.events()).needs_full_count == not fits
      expect not shelf.after_events(Check { counts, is_full: true }.events()).needs_full_count
    }
  }
}
