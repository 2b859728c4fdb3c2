// What a reader of the advisory can rely on. `shown` is what `report` returns, and `town` stands
// for the figures that the filings give for any one item.
part of reconcile

// What the database's rules make sure of, for every town.
pub spec fn TownFilings.are_valid(self, known: Catalog) -> Bool {
  @villages.all_distinct(village => village.place_id)
    and if @own is some(own) {
      overlaps.fit(@overlaps, own.lines, known)
    } else {
      @overlaps.is_empty()
    }
}

// What's shown for an item, which is 0 if it isn't listed.
pub spec fn PlaceReport.figure(self, item: Str, column: Column) -> Int {
  @needs.sum(need => if need.item == item { need.balance.value.at(column) } else { 0 })
}

pub spec fn figure_in(totals: [Total], item: Str, column: Column) -> Int {
  totals.sum(total => if total.item == item { total.balance.value.at(column) } else { 0 })
}

// In every column, the places' rows add up to the town's total.
pub proof fn rows_add_up(
  shown: TownReport,
  filings: TownFilings,
  known: Catalog,
  item: Text,
  town: Town,
  column: Column,
) {
  require shown.is_of(filings, known), filings.are_valid(known), filings.come_to(town, item, known)
  claim shown.places.sum(place => place.figure(item, column))
    == figure_in(shown.totals, item, column)

  overlaps_fit(filings, known, item, town)
  total_is_sum(shown.totals, item, town, column)
  rows_are_sum(shown.places, filings, known, item, town, column)
}

// An included need is counted once, and none is dropped: the total is never below what the town
// asks for, or below what its villages ask for together.
pub proof fn need_is_counted_once(
  shown: TownReport,
  filings: TownFilings,
  known: Catalog,
  item: Text,
  town: Town,
) {
  require shown.is_of(filings, known), filings.are_valid(known), filings.come_to(town, item, known)

  spec need = figure_in(shown.totals, item, :need)
  claim need
    == town.requested + town.villages.sum(village => max(village.requested - village.included, 0))
  claim need >= town.requested and need >= town.villages.sum(village => village.requested)

  overlaps_fit(filings, known, item, town)
  total_is_sum(shown.totals, item, town, :need)
}

// No more is shown as delivered than the places hold, whatever has been pledged or is on the
// road. And one village's plenty never hides what another lacks.
pub proof fn only_deliveries_count(
  shown: TownReport,
  filings: TownFilings,
  known: Catalog,
  item: Text,
  town: Town,
) {
  require shown.is_of(filings, known), filings.are_valid(known), filings.come_to(town, item, known)

  spec totals = shown.totals
  claim figure_in(totals, item, :delivered) + figure_in(totals, item, :surplus)
    == town.supply.held + town.villages.sum(village => village.supply.held)
  claim figure_in(totals, item, :unmet) + town.supply.held
    >= town.villages.sum(village => max(village.requested - village.supply.held, 0))

  overlaps_fit(filings, known, item, town)
  total_is_sum(totals, item, town, :delivered)
  total_is_sum(totals, item, town, :surplus)
  total_is_sum(totals, item, town, :unmet)
}

// Transfers never make more goods. What donors have delivered is all still there, but for what has
// been sent out and hasn't come in.
pub proof fn transfers_make_no_more(
  shown: TownReport,
  filings: TownFilings,
  known: Catalog,
  item: Text,
  town: Town,
) {
  require shown.is_of(filings, known), filings.come_to(town, item, known)

  spec totals = shown.totals
  claim figure_in(totals, item, :received)
    == figure_in(totals, item, :delivered)
      + figure_in(totals, item, :surplus)
      + figure_in(totals, item, :transferred_out)
      - figure_in(totals, item, :transferred_in)

  total_is_sum(totals, item, town, :received)
  total_is_sum(totals, item, town, :delivered)
  total_is_sum(totals, item, town, :surplus)
  total_is_sum(totals, item, town, :transferred_out)
  total_is_sum(totals, item, town, :transferred_in)
  counting.held_is_delivered_or_surplus(town)
}

// A village whose need its town has included is shown as waiting until it holds all that it asks
// for, whatever its town holds and whatever is on the road.
pub proof fn waits_until_it_holds(
  shown: TownReport,
  filings: TownFilings,
  known: Catalog,
  item: Text,
  town: Town,
  at: Size,
) {
  require shown.is_of(filings, known),
    filings.come_to(town, item, known),
    at < filings.villages.size

  spec filing = filings.villages[at]

  require town.villages[at].included > 0, filing.holds(item, known) < filing.asks(item, known)

  claim any need in shown.places[filings.first_village() + at].needs {
    need.item == item and need.balance.value.waiting > 0
  }
}

// The list for review has every doubtful overlap, and no other.
pub proof fn doubts_are_marked(
  shown: TownReport,
  filings: TownFilings,
  known: Catalog,
  item: Text,
  town: Town,
) {
  require shown.is_of(filings, known), filings.are_valid(known), filings.come_to(town, item, known)
  claim lists_doubts(shown.for_review, item, town, filings.villages)

  overlaps_fit(filings, known, item, town)
}

// ## Steps

proof fn overlaps_fit(filings: TownFilings, known: Catalog, item: Str, town: Town) {
  require filings.are_valid(known), filings.come_to(town, item, known)
  claim town.includes_no_more_than_it_asks()

  each_is_used_once(filings.overlaps, filings.villages, item)
}

spec fn included_for(declared: [Overlap], village: Filing, item: Str) -> Int {
  overlaps.said_about(declared, village.place_id, item)?.included else 0
}

proof fn each_is_used_once(declared: [Overlap], villages: [Filing], item: Str) {
  require villages.all_distinct(village => village.place_id)
  claim villages.sum(village => included_for(declared, village, item))
    <= overlaps.included_in(declared, item)

  if declared.last() is some(last) {
    spec earlier = declared[..declared.size - 1]
    each_is_used_once(earlier, villages, item)
  }
}

proof fn total_is_sum(totals: [Total], item: Str, town: Town, column: Column) {
  require totals.all_distinct(total => total.item), show_total(totals, item, town)
  claim figure_in(totals, item, column) == town.sum(column)

  if totals.find_where(total => total.item == item) is some(at) {
    sum_differs_at(
      totals,
      at,
      total => if total.item == item { total.balance.value.at(column) } else { 0 },
      _ => 0,
    )
  }
}

proof fn row_is_only_one(place: PlaceReport, item: Str, column: Column, at: Size) {
  require place.needs.all_distinct(need => need.item),
    at < place.needs.size,
    place.needs[at].item == item
  claim place.figure(item, column) == place.needs[at].balance.value.at(column)
}

proof fn empty_town_row(town: Town, column: Column) {
  require town.includes_no_more_than_it_asks(), town.requested == 0, town.supply.held == 0
  require town.ledger == Ledger {}
  claim town.row(column) == 0
}

proof fn rows_are_sum(
  places: [PlaceReport],
  filings: TownFilings,
  known: Catalog,
  item: Str,
  town: Town,
  column: Column,
) {
  require filings.come_to(town, item, known), town.includes_no_more_than_it_asks()
  require are_for(places, filings), show_rows(places, filings, item, town)
  claim places.sum(place => place.figure(item, column)) == town.sum(column)

  spec first = filings.first_village()

  // A village's row is only left out where all of its figures are 0.
  prove every at, village in town.villages {
    places[first + at].figure(item, column) == village.row(column)
  }

  prove places[first..].map(place => place.figure(item, column))
    == town.villages.map(village => village.row(column))

  // So is the town's, since a town that asks for nothing includes nothing.
  if first == 1 and places[0].needs.find_where(need => need.item == item) is some(at) {
    row_is_only_one(places[0], item, column, at)
  } else {
    empty_town_row(town, column)
  }
}
