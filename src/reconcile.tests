import tasks

type Few = Int where 0 <= it <= 9

// One village's part in a town. Each number is scaled up, and each village has items of its own.
data Habit { asks: Few, received: Few, awaits: Few, included: Few }
type Habits = List<Habit> where 1 <= it.size <= 4

const item_count = 1000
const village_count = 200

fn code(n: Int) -> Text { "i{n % item_count}" }

// Its packs hold 50 items each.
fn wide_catalog() -> Catalog {
  var known = Catalog { contents: Map() }
  for n in 0..item_count {
    line = Line { item: code(n), quantity: 1 }
    known.contents[code(n)] = [line]
    known.contents.get_or_insert("kit{n / 50}", []).push(line)
    known.units[code(n)] = "piece"
  }

  known
}

// The villages take turns with the habits. Packs that are awaited but not asked for make no rows.
fn town_with(habits: Habits, own_kits: Few) -> TownFilings {
  lines = List.filled_by(2 * own_kits, n => Line { item: "kit{n}", quantity: 1000 })
  own = Filing { request_id: 0, revision: 1, place_id: 0, name: "Manila", lines, promised: [] }
  var town = TownFilings { town_id: 0, name: "Manila", own }
  for id in 1..=village_count {
    Habit { asks, received, awaits, included } = habits[id % habits.size]
    arrived = List.filled_by(received, n => {
      Promised { item: code(7 * id + n), donation: Donation { delivered: 1 } }
    })

    awaited = List.filled_by(2 * awaits, n => {
      Promised { item: "kit{n}", donation: Donation { in_transit: 1, pledged: 1 } }
    })

    town.villages.push(Filing {
      ..own,
      place_id: id,
      lines: List.filled_by(asks, n => Line { item: code(5 * id + n), quantity: 10 }),
      promised: arrived + awaited,
    })

    for n in 0..min(included, own_kits) {
      town.overlaps.push(Overlap { village_id: id, item: code(100 * n), included: 1, separate: 0 })
    }
  }

  town
}

fn check_memory(habits: Habits, own_kits: Few) {
  (town, known) = (town_with(habits, own_kits), wide_catalog())
  rows = report(town, known).places.sum(place => place.needs.size)

  // The test fails if this is stopped.
  memory = 1_000_000 + 1500 * (rows + town.overlaps.size)
  _ = tasks.isolated(limits: tasks.Limits { memory }, () => report(town, known).town_id)
}

test "the memory that a town takes goes by its rows and overlaps" (habits: Habits, own_kits: Few) {
  set_time_limit(120s)
  check_memory(habits, own_kits)
}

test "it does for lists, deliveries, pledges and overlaps alike" {
  idle = Habit { asks: 0, received: 0, awaits: 0, included: 0 }
  habit = each(
    Habit { ..idle, asks: 5 },
    Habit { ..idle, received: 7 },
    Habit { ..idle, awaits: 9 },
    Habit { ..idle, included: 9 },
  )
  check_memory([habit], each(0, 9))
}

// Manila asks for 10 kits, and has had them. It includes its one village's 4 of the item "i0".
fn rows_after(at_town: Transferred, at_village: Transferred) -> List<List<Need>> {
  own = Filing {
    request_id: 0,
    revision: 1,
    place_id: 0,
    name: "Manila",
    lines: [Line { item: "kit0", quantity: 10 }],
    promised: [Promised { item: "kit0", donation: Donation { delivered: 10 } }],
    transferred: [at_town],
  }

  lines: List<Line> = [Line { item: "i0", quantity: 4 }]
  village = Filing { ..own, place_id: 1, lines, promised: [], transferred: [at_village] }
  said = Overlap { village_id: 1, item: "i0", included: 4, separate: 0 }
  town = TownFilings { town_id: 0, name: "Manila", own, overlaps: [said], villages: [village] }
  report(town, wide_catalog()).places.map(place => place.needs)
}

test "goods leave the sender at once, and are in transit until they're confirmed" {
  rows =
    rows_after(Transferred { item: "kit0", sent: 3 }, Transferred { item: "kit0", arriving: 3 })
  expect rows[0][0].balance.value
    is Balance { received: 10, transferred_out: 3, delivered: 7, in_transit: 3, open: 0, .. }
  expect rows[0][1].balance.value is Balance { delivered: 7, in_transit: 0, open: 3, .. }
  expect rows[1].map(row => (row.balance.value.waiting, row.can_receive)) == [(4, 1)]
}

test "what a transfer brings meets needs or is surplus, and each of its contents has a row" {
  rows = rows_after(Transferred { item: "kit0", sent: 3 }, Transferred { item: "kit0", arrived: 2 })
  expect rows[0][0].balance.value is Balance { delivered: 9, in_transit: 0, open: 1, .. }
  expect rows[1].size == 50
  expect rows[1][0].balance.value is Balance { received: 0, transferred_in: 2, waiting: 2, .. }
  expect rows[1][1].balance.value is Balance { requested: 0, surplus: 2, waiting: 0, .. }
}

test "a row stays once its goods have been sent on" {
  there_and_back = Transferred { item: "i1", sent: 3, arrived: 3 }
  expect rows_after(there_and_back, there_and_back)[1][1].balance.value
    is Balance { transferred_in: 3, transferred_out: 3, surplus: 0, .. }
}
