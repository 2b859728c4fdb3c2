// Turns what a town and its villages have filed into that town's part of the advisory.
part figures, proofs/published

import format { Flat }
import json { Json }
import ./catalog { Amount, Catalog, Counts, Line, amount_of }
import ./counting { Balance, Column, Stage, Supply, Town, Village }
import ./doubts { Doubt }
import ./overlaps { Overlap }

// What some pledges of one item or pack count for now.
pub data Promised { item: Text, supply: Supply }

// One place's request, at the revision that's in force, and the pledges to any of its revisions.
pub data Filing {
  request_id: Int,
  revision: Int,
  place_id: Int,
  name: Text,
  lines: List<Line>,
  promised: List<Promised>,
}

// `own` is the town's own request, which may not have come yet. `overlaps` are part of it.
pub data TownFilings {
  town_id: Int,
  name: Text,
  own: Filing? = none,
  overlaps: List<Overlap> = [],
  villages: List<Filing> = [],
}

// `can_pledge` is how much more this place could use. For a village, that takes in what's still
// open of its overlap, so it doesn't add up across places. `is_doubtful` marks both ends of a
// doubtful overlap.
pub data Need {
  item: Text,
  unit: Text,
  balance: Flat<Balance>,
  can_pledge: Amount,
  is_doubtful: Bool,
}

pub data PlaceReport {
  place_id: Int,
  name: Text,
  request_id: Int,
  revision: Int,
  needs: List<Need>,
}

pub data Total { item: Text, unit: Text, balance: Flat<Balance> }

pub data DoubtfulOverlap {
  village_id: Int,
  item: Text,
  doubt: Flat<Doubt>,
  town_requested: Amount,
  village_requested: Amount,
  included: Amount,
  separate: Amount,
}

pub data TownReport {
  town_id: Int,
  name: Text,
  totals: List<Total>,
  places: List<PlaceReport>,
  for_review: List<DoubtfulOverlap>,
}

pub TownReport is Json
pub Total is Json

// One item's figures, with what all of its rows need to know.
type Tally { item: Text, unit: Text, town: Town, at_town: Balance, found: List<Doubt?> }
  claim every column: Column { @at_town.at(column) == @town.row(column) }
  claim @found.size == @town.villages.size
  claim every at, village in @town.villages { doubts.is_right(@found[at], @town, village) }

fn Tally.of(item: Text, town: Town, known: Catalog) -> Tally {
  Tally { item, unit: known.units[item], town, at_town: town.balance(), found: doubts.find(town) }
}

spec fn Total.is_of(self, town: Town) -> Bool {
  every column: Column { @balance.value.at(column) == town.sum(column) }
}

fn Tally.total(self) -> Total {
  claim result.item == @item and result.is_of(@town)

  Total { item: @item, unit: @unit, balance: Flat(@town.total()) }
}

spec fn Need.is_of_town(self, town: Town) -> Bool {
  (every column: Column { @balance.value.at(column) == town.row(column) })
    and @can_pledge == town.row(:open)
    and @is_doubtful == town.villages.any(village => doubts.is_doubtful(town, village))
}

fn Tally.town_need(self) -> Need {
  claim result.item == @item and result.is_of_town(@town)

  Need {
    item: @item,
    unit: @unit,
    balance: Flat(@at_town),
    can_pledge: @at_town.open,
    is_doubtful: @found.any(doubt => doubt is not none),
  }
}

spec fn Need.is_of_village(self, town: Town, village: Village) -> Bool {
  (every column: Column { @balance.value.at(column) == village.row(column) })
    and @can_pledge == village.could_use(town.row(:open))
    and @is_doubtful == doubts.is_doubtful(town, village)
}

fn Tally.village_need(self, at: Size) -> Need {
  require at < @town.villages.size
  claim result.item == @item and result.is_of_village(@town, @town.villages[at])

  village = @town.villages[at]
  Need {
    item: @item,
    unit: @unit,
    balance: Flat(village.balance()),
    can_pledge: village.room(@at_town),
    is_doubtful: @found[at] is not none,
  }
}

spec fn DoubtfulOverlap.is_of(self, town: Town, village: Village) -> Bool {
  doubts.is_right(@doubt.value, town, village)
    and @town_requested == town.requested
    and @village_requested == village.requested
    and @included == village.included
    and @separate == village.separate
}

// Whether these entries have each doubt about the item, and nothing else about it.
spec fn lists_doubts(
  entries: [DoubtfulOverlap],
  item: Str,
  town: Town,
  villages: [Filing],
) -> Bool {
  town.villages.size == villages.size
    and (every at, village in town.villages {
      if doubts.is_doubtful(town, village) {
        any entry in entries {
          entry.item == item
            and entry.village_id == villages[at].place_id
            and entry.is_of(town, village)
        }
      }
    })
    and every entry in entries {
      if entry.item == item {
        any at, village in town.villages {
          entry.village_id == villages[at].place_id and entry.is_of(town, village)
        }
      }
    }
}

fn Tally.for_review(self, villages: [Filing]) -> List<DoubtfulOverlap> {
  require villages.size == @town.villages.size
  claim every entry in result { entry.item == @item }
  claim lists_doubts(result, @item, @town, villages)

  var entries = List<DoubtfulOverlap>()
  for at, village in @town.villages {
    doubt = @found[at] else continue
    entries.push(DoubtfulOverlap {
      village_id: villages[at].place_id,
      item: @item,
      doubt: Flat(doubt),
      town_requested: @town.requested,
      village_requested: village.requested,
      included: village.included,
      separate: village.separate,
    })
  }

  entries
}

// An item that the place has neither asked for nor received is left out.
fn Need.is_shown(self) -> Bool { @balance.value.requested > 0 or @balance.value.received > 0 }

spec fn PlaceReport.is_for(self, filing: Filing) -> Bool {
  @place_id == filing.place_id
    and @name == filing.name
    and @request_id == filing.request_id
    and @revision == filing.revision
    and @needs.all_distinct(need => need.item)
}

fn Filing.report(self, needs: [Need]) -> PlaceReport {
  claim if needs.all_distinct(need => need.item) { result.is_for(self) }
  claim every need in result.needs { needs.has(need) }
  claim every need in needs {
    if need.is_shown() { result.needs.has(need) }
  }

  PlaceReport {
    place_id: @place_id,
    name: @name,
    request_id: @request_id,
    revision: @revision,
    needs: needs.filter(need => need.is_shown()),
  }
}

spec fn PlaceReport.shows_town(self, item: Str, town: Town) -> Bool {
  (every need in @needs {
    if need.item == item { need.is_of_town(town) }
  }) and (town.requested + town.supply.delivered == 0 or any need in @needs { need.item == item })
}

spec fn PlaceReport.shows_village(self, item: Str, town: Town, village: Village) -> Bool {
  (every need in @needs {
    if need.item == item { need.is_of_village(town, village) }
  })
    and (village.requested + village.supply.delivered == 0
      or any need in @needs { need.item == item })
}

fn Filing.town_report(self, tallies: [Tally]) -> PlaceReport {
  proved require tallies.all_distinct(tally => tally.item)
  claim result.is_for(self)
  claim every tally in tallies { result.shows_town(tally.item, tally.town) }
  claim every need in result.needs {
    any tally in tallies { tally.item == need.item }
  }

  @report(tallies.map(tally => tally.town_need()))
}

fn Filing.village_report(self, at: Size, tallies: [Tally]) -> PlaceReport {
  proved require tallies.all_distinct(tally => tally.item)
  proved require every tally in tallies { at < tally.town.villages.size }
  claim result.is_for(self)
  claim every tally in tallies {
    result.shows_village(tally.item, tally.town, tally.town.villages[at])
  }

  claim every need in result.needs {
    any tally in tallies { tally.item == need.item }
  }

  @report(tallies.map(tally => tally.village_need(at)))
}

// The town's own place comes first, if it has filed.
spec fn TownFilings.first_village(self) -> Int {
  if @own is none { 0 } else { 1 }
}

spec fn are_for(places: [PlaceReport], filings: TownFilings) -> Bool {
  places.size == filings.first_village() + filings.villages.size
    and (if filings.own is some(own) { places[0].is_for(own) })
    and every at, village in filings.villages {
      places[filings.first_village() + at].is_for(village)
    }
}

spec fn show_rows(places: [PlaceReport], filings: TownFilings, item: Str, town: Town) -> Bool {
  places.size == filings.first_village() + town.villages.size
    and (if filings.own is not none { places[0].shows_town(item, town) })
    and every at, village in town.villages {
      places[filings.first_village() + at].shows_village(item, town, village)
    }
}

spec fn show_total(totals: [Total], item: Str, town: Town) -> Bool {
  (every total in totals {
    if total.item == item { total.is_of(town) }
  }) and (is_unheard_of(town) or any total in totals { total.item == item })
}

// Whether there's one tally for each item that these filings have to do with.
spec fn are_of(tallies: [Tally], filings: TownFilings, known: Catalog) -> Bool {
  tallies.all_distinct(tally => tally.item)
    and (every tally in tallies { filings.come_to(tally.town, tally.item, known) })
    and every item: Text, town: Town {
      if filings.come_to(town, item, known) {
        (is_unheard_of(town) and every tally in tallies { tally.item != item })
          or any tally in tallies { tally.item == item and tally.town == town }
      }
    }
}

fn TownFilings.tallies(self, known: Catalog) -> List<Tally> {
  claim are_of(result, self, known)

  entries = by_item(self, known)
  tallies = entries.map(((item, town)) => Tally.of(item, town, known))
  prove tallies.size == entries.size
    and every i, entry in entries { tallies[i].item == entry.0 and tallies[i].town == entry.1 }
  prove every item: Text, town: Town {
    every tally in tallies {
      if @come_to(town, item, known) and tally.item == item { tally.town == town }
    }
  } by {
    figures_are_unique(self, known, item, town, tally.town)
  }

  tallies
}

proof fn figures_are_unique(
  filings: TownFilings,
  known: Catalog,
  item: Str,
  one: Town,
  other: Town,
) {
  require filings.come_to(one, item, known), filings.come_to(other, item, known)
  claim one == other
}

fn TownFilings.places(self, tallies: [Tally]) -> List<PlaceReport> {
  proved require tallies.all_distinct(tally => tally.item)
  proved require every tally in tallies { tally.town.villages.size == @villages.size }
  claim are_for(result, self)
  claim every tally in tallies { show_rows(result, self, tally.item, tally.town) }
  claim every place in result {
    every need in place.needs {
      any tally in tallies { tally.item == need.item }
    }
  }

  var places = List<PlaceReport>()
  if @own is some(own) { places.push(own.town_report(tallies)) }
  for at, village in @villages {
    invariant every i in 0..at {
      every tally in tallies {
        places[@first_village() + i].shows_village(tally.item, tally.town, tally.town.villages[i])
      }
    }

    places.push(village.village_report(at, tallies))
  }

  places
}

fn TownFilings.for_review(self, tallies: [Tally]) -> List<DoubtfulOverlap> {
  proved require tallies.all_distinct(tally => tally.item)
  proved require every tally in tallies { tally.town.villages.size == @villages.size }
  claim every tally in tallies { lists_doubts(result, tally.item, tally.town, @villages) }
  claim every entry in result {
    any tally in tallies { tally.item == entry.item }
  }

  var entries = List<DoubtfulOverlap>()
  for at, tally in tallies {
    invariant every i in 0..at {
      lists_doubts(entries, tallies[i].item, tallies[i].town, @villages)
    }

    invariant every entry in entries {
      any i in 0..at { tallies[i].item == entry.item }
    }

    entries.append(tally.for_review(@villages))
  }

  entries
}

// Each place that has filed is there, and no item is listed twice. For every item, the rows, the
// total and the doubts are those that the filings come to.
pub spec fn TownReport.is_of(self, filings: TownFilings, known: Catalog) -> Bool {
  @town_id == filings.town_id
    and are_for(@places, filings)
    and @totals.all_distinct(total => total.item)
    and every item: Text, town: Town {
      if filings.come_to(town, item, known) {
        show_rows(@places, filings, item, town)
          and show_total(@totals, item, town)
          and if town.includes_no_more_than_it_asks() {
            lists_doubts(@for_review, item, town, filings.villages)
          }
      }
    }
}

// proofs/published.stet has what follows from its claim.
pub fn report(filings: TownFilings, known: Catalog) -> TownReport {
  claim result.is_of(filings, known)

  tallies = filings.tallies(known)
  TownReport {
    town_id: filings.town_id,
    name: filings.name,
    totals: tallies.map(tally => tally.total()),
    places: filings.places(tallies),
    for_review: filings.for_review(tallies),
  }
}

// The most that may be pledged to a place of something that holds these parts. That's enough to
// fill the part that takes the most, since a pack can't be split.
pub fn TownReport.most_to_pledge(self, place_id: Int, parts: [Line]) -> Int {
  claim if @places.first_where(each => each.place_id == place_id) is some(place) {
    // So many leave no room for any of the parts, and one fewer would.
    result >= 0
      and place.needs.all(need => need.is_filled_by(result, parts))
      and (result == 0 or not place.needs.all(need => need.is_filled_by(result - 1, parts)))
  }

  place = @places.first_where(each => each.place_id == place_id) else panic("it has a request")
  var most = 0
  for need in place.needs {
    part = parts.first_where(each => each.item == need.item) else continue
    most = max(most, need.can_pledge.ceil_div(part.quantity))
  }

  most
}

spec fn Need.is_filled_by(self, quantity: Int, parts: [Line]) -> Bool {
  part = parts.first_where(each => each.item == @item) else return true
  quantity * part.quantity >= @can_pledge
}
