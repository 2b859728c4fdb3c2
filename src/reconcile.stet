// Turns what a town and its villages have filed into that town's part of the advisory. The claims
// speak of every village for every item, but the code only visits those that take part in it.
part figures, proofs/published

import format { Flat }
import json { Json }
import sql { Row }
import ./catalog { Amount, Catalog, Counts, Line, amount_of }
import ./counting { Balance, Column, Ledger, Supply, Town, Village }
import ./doubts { Doubt }
import ./overlaps { Overlap }
import ./progress { Donation }

// What some pledges of one item or pack count for now.
pub data Promised { item: Text, donation: Donation }

// A place's transfers of one item or pack, without any that were cancelled. `sent` is all that has
// left it. The others are of the transfers to it.
pub data Transferred { item: Text, sent: Amount = 0, arriving: Amount = 0, arrived: Amount = 0 }
pub Transferred is Row

// One place's request, at the revision that's in force, and the pledges and transfers of any of its
// revisions.
pub data Filing {
  request_id: Int,
  revision: Int,
  place_id: Int,
  name: Text,
  lines: List<Line>,
  promised: List<Promised>,
  transferred: List<Transferred> = [],
}

// `own` is the town's own request, which may not have come yet. `overlaps` are part of it.
pub data TownFilings {
  town_id: Int,
  name: Text,
  own: Filing? = none,
  overlaps: List<Overlap> = [],
  villages: List<Filing> = [],
}

// `can_pledge` is how much more this place could use. For a village, that takes in what's still
// open of its overlap, so it doesn't add up across places. Nor does `can_receive`, which is how
// much another place may send it. `is_doubtful` marks both ends of a doubtful overlap.
pub data Need {
  item: Text,
  unit: Text,
  balance: Flat<Balance>,
  can_pledge: Amount,
  can_receive: Amount,
  is_doubtful: Bool,
}

pub data PlaceReport {
  place_id: Int,
  name: Text,
  request_id: Int,
  revision: Int,
  needs: List<Need>,
}

pub data Total { item: Text, unit: Text, balance: Flat<Balance> }

pub data DoubtfulOverlap {
  village_id: Int,
  item: Text,
  doubt: Flat<Doubt>,
  town_requested: Amount,
  village_requested: Amount,
  included: Amount,
  separate: Amount,
}

pub data TownReport {
  town_id: Int,
  name: Text,
  totals: List<Total>,
  places: List<PlaceReport>,
  for_review: List<DoubtfulOverlap>,
}

pub TownReport is Json
pub Total is Json

// One item's figures for the whole town, which are all that a village's row needs to know of it.
data Tally { unit: Text, at_town: Balance, total: Balance, unmatched: Int, is_doubtful: Bool }

// By item, in order of code.
type Tallies = Map<Text, Tally>

spec fn Tally.is_of(self, town: Town) -> Bool {
  (every column: Column { @at_town.at(column) == town.row(column) })
    and (every column: Column { @total.at(column) == town.sum(column) })
    and doubts.is_unmatched_in(town, @unmatched)
    and @is_doubtful == town.villages.any(village => doubts.is_doubtful(town, village))
}

// `short` only needs the villages that take part in the item.
fn Tally.of(short: Town, unit: Str) -> Tally {
  claim every town: Town {
    if short.is_short_for(town) { result.is_of(town) }
  }

  tally = Tally {
    unit,
    at_town: short.balance(),
    total: short.total(),
    unmatched: doubts.unmatched_in(short),
    is_doubtful: doubts.find(short).any(doubt => doubt is not none),
  }

  prove every town: Town {
    if short.is_short_for(town) { tally.is_of(town) }
  } by {
    tally_is_of_whole(tally, short, town)
  }

  tally
}

proof fn tally_is_of_whole(tally: Tally, short: Town, whole: Town) {
  require tally.is_of(short), short.is_short_for(whole)
  claim tally.is_of(whole)

  prove every column: Column {
    short.row(column) == whole.row(column) and short.sum(column) == whole.sum(column)
  } by {
    counting.short_town_is_enough(short, whole, column)
  }

  prove every village: Village {
    doubts.is_doubtful(short, village) == doubts.is_doubtful(whole, village)
  }
}

spec fn Total.is_of(self, town: Town) -> Bool {
  every column: Column { @balance.value.at(column) == town.sum(column) }
}

spec fn Need.is_of_town(self, town: Town) -> Bool {
  (every column: Column { @balance.value.at(column) == town.row(column) })
    and @can_pledge == town.row(:open)
    and @can_receive == town.row(:unmet) - town.row(:in_transit)
    and @is_doubtful == town.villages.any(village => doubts.is_doubtful(town, village))
}

fn Tally.town_need(self, item: Str) -> Need {
  claim result.item == item
  claim every town: Town {
    if @is_of(town) { result.is_of_town(town) }
  }

  Need {
    item,
    unit: @unit,
    balance: Flat(@at_town),
    can_pledge: @at_town.open,
    can_receive: @at_town.unmet - @at_town.in_transit,
    is_doubtful: @is_doubtful,
  }
}

spec fn Need.is_of_village(self, town: Town, village: Village) -> Bool {
  (every column: Column { @balance.value.at(column) == village.row(column) })
    and @can_pledge == village.could_use(town.row(:open))
    and @can_receive == village.lacks(:in_transit)
    and @is_doubtful == doubts.is_doubtful(town, village)
}

fn Tally.village_need(self, item: Str, village: Village) -> Need {
  claim result.item == item
  claim every town: Town {
    if @is_of(town) { result.is_of_village(town, village) }
  }

  Need {
    item,
    unit: @unit,
    balance: Flat(village.balance()),
    can_pledge: village.room(@at_town),
    can_receive: village.can_receive(),
    is_doubtful: doubts.doubt_about(village, @unmatched) is not none,
  }
}

spec fn DoubtfulOverlap.is_of(self, town: Town, village: Village) -> Bool {
  doubts.is_right(@doubt.value, town, village)
    and @town_requested == town.requested
    and @village_requested == village.requested
    and @included == village.included
    and @separate == village.separate
}

// Whether these entries have each doubt about the item, and nothing else about it.
spec fn lists_doubts(
  entries: [DoubtfulOverlap],
  item: Str,
  town: Town,
  villages: [Filing],
) -> Bool {
  town.villages.size == villages.size
    and (every at, village in town.villages {
      if doubts.is_doubtful(town, village) {
        any entry in entries {
          entry.item == item
            and entry.village_id == villages[at].place_id
            and entry.is_of(town, village)
        }
      }
    })
    and every entry in entries {
      if entry.item == item {
        any at, village in town.villages {
          entry.village_id == villages[at].place_id and entry.is_of(town, village)
        }
      }
    }
}

fn Tally.for_review(self, item: Str, village_id: Int, village: Village) -> DoubtfulOverlap? {
  claim if result is some(entry) { entry.item == item and entry.village_id == village_id }
  claim every town: Town {
    if @is_of(town) {
      if result is some(entry) {
        entry.is_of(town, village)
      } else {
        not doubts.is_doubtful(town, village)
      }
    }
  }

  DoubtfulOverlap {
    village_id,
    item,
    doubt: Flat(try doubts.doubt_about(village, @unmatched)),
    town_requested: @at_town.requested,
    village_requested: village.requested,
    included: village.included,
    separate: village.separate,
  }
}

// An item that the place has neither asked for nor had is left out.
fn Need.is_shown(self) -> Bool {
  row = @balance.value
  row.requested > 0 or row.received > 0 or row.transferred_in > 0
}

spec fn has_row(requested: Int, ledger: Ledger) -> Bool {
  requested + ledger.received + ledger.transferred_in > 0
}

spec fn PlaceReport.is_for(self, filing: Filing) -> Bool {
  @place_id == filing.place_id
    and @name == filing.name
    and @request_id == filing.request_id
    and @revision == filing.revision
    and @needs.all_distinct(need => need.item)
}

fn Filing.report(self, needs: [Need]) -> PlaceReport {
  claim if needs.all_distinct(need => need.item) { result.is_for(self) }
  claim every need in result.needs { needs.has(need) }
  claim every need in needs {
    if need.is_shown() { result.needs.has(need) }
  }

  PlaceReport {
    place_id: @place_id,
    name: @name,
    request_id: @request_id,
    revision: @revision,
    needs: needs.filter(need => need.is_shown()),
  }
}

spec fn PlaceReport.shows_town(self, item: Str, town: Town) -> Bool {
  (every need in @needs {
    if need.item == item { need.is_of_town(town) }
  }) and (not has_row(town.requested, town.ledger) or any need in @needs { need.item == item })
}

spec fn PlaceReport.shows_village(self, item: Str, town: Town, village: Village) -> Bool {
  (every need in @needs {
    if need.item == item { need.is_of_village(town, village) }
  })
    and (not has_row(village.requested, village.ledger) or any need in @needs { need.item == item })
}

spec fn has_right(tallies: Tallies, item: Str, town: Town) -> Bool {
  if tallies.get(item) is some(tally) { tally.is_of(town) } else { is_unheard_of(town) }
}

fn Filing.town_report(self, tallies: Tallies) -> PlaceReport {
  claim result.is_for(self)
  claim every item: Text, town: Town {
    if has_right(tallies, item, town) { result.shows_town(item, town) }
  }

  @report(tallies.map((item, tally) => tally.town_need(item)))
}

fn Filing.village_report(self, shares: Shares, tallies: Tallies) -> PlaceReport {
  claim result.is_for(self)
  claim every item: Text, town: Town, village: Village {
    if has_right(tallies, item, town) and says(shares, item, village) {
      result.shows_village(item, town, village)
    }
  }

  @report(shares.map((item, village) => tallies[item].village_need(item, village)))
}

// The town's own place comes first, if it has filed.
spec fn TownFilings.first_village(self) -> Int {
  if @own is none { 0 } else { 1 }
}

spec fn are_for(places: [PlaceReport], filings: TownFilings) -> Bool {
  places.size == filings.first_village() + filings.villages.size
    and (if filings.own is some(own) { places[0].is_for(own) })
    and every at, village in filings.villages {
      places[filings.first_village() + at].is_for(village)
    }
}

spec fn show_rows(places: [PlaceReport], filings: TownFilings, item: Str, town: Town) -> Bool {
  places.size == filings.first_village() + town.villages.size
    and (if filings.own is not none { places[0].shows_town(item, town) })
    and every at, village in town.villages {
      places[filings.first_village() + at].shows_village(item, town, village)
    }
}

spec fn show_total(totals: [Total], item: Str, town: Town) -> Bool {
  (every total in totals {
    if total.item == item { total.is_of(town) }
  }) and (is_unheard_of(town) or any total in totals { total.item == item })
}

fn totals_of(tallies: Tallies) -> List<Total> {
  claim result.all_distinct(total => total.item)
  claim every item: Text, town: Town {
    if has_right(tallies, item, town) { show_total(result, item, town) }
  }

  tallies.map((item, tally) => Total { item, unit: tally.unit, balance: Flat(tally.total) })
}

// Whether the villages' shares and the tallies have the figures that `town` has for this item.
spec fn agree(shares: [Shares], tallies: Tallies, item: Str, town: Town) -> Bool {
  has_right(tallies, item, town)
    and shares.size == town.villages.size
    and every at, village in town.villages { says(shares[at], item, village) }
}

fn TownFilings.places(self, shares: [Shares], tallies: Tallies) -> List<PlaceReport> {
  proved require shares.size == @villages.size
  claim are_for(result, self)
  claim every item: Text, town: Town {
    if agree(shares, tallies, item, town) { show_rows(result, self, item, town) }
  }

  var places = List<PlaceReport>()
  if @own is some(own) { places.push(own.town_report(tallies)) }
  for at, village in @villages {
    invariant every item: Text, town: Town {
      if agree(shares, tallies, item, town) {
        (if @own is not none { places[0].shows_town(item, town) }) and every i in 0..at {
          places[@first_village() + i].shows_village(item, town, town.villages[i])
        }
      }
    }

    places.push(village.village_report(shares[at], tallies))
  }

  places
}

// Whether these entries have any doubt about this village's need for the item, and no other.
spec fn lists_doubt(entries: [DoubtfulOverlap], item: Str, town: Town, village: Village) -> Bool {
  (if doubts.is_doubtful(town, village) {
    any entry in entries { entry.item == item }
  })
    and every entry in entries {
      if entry.item == item { entry.is_of(town, village) }
    }
}

fn Filing.for_review(self, shares: Shares, tallies: Tallies) -> List<DoubtfulOverlap> {
  claim every entry in result { entry.village_id == @place_id }
  claim every item: Text, town: Town, village: Village {
    if has_right(tallies, item, town) and says(shares, item, village) {
      lists_doubt(result, item, town, village)
    }
  }

  shares.filter_map((item, village) => tallies[item].for_review(item, @place_id, village))
}

// Returns them in order of code, and then of village.
fn TownFilings.for_review(self, shares: [Shares], tallies: Tallies) -> List<DoubtfulOverlap> {
  proved require shares.size == @villages.size
  claim every item: Text, town: Town {
    if agree(shares, tallies, item, town) { lists_doubts(result, item, town, @villages) }
  }

  var entries = List<DoubtfulOverlap>()
  for at, filing in @villages {
    invariant every item: Text, town: Town {
      if agree(shares, tallies, item, town) {
        every i in 0..at {
          if doubts.is_doubtful(town, town.villages[i]) {
            any entry in entries {
              entry.item == item
                and entry.village_id == @villages[i].place_id
                and entry.is_of(town, town.villages[i])
            }
          }
        }
      }
    }

    invariant every item: Text, town: Town {
      if agree(shares, tallies, item, town) {
        every entry in entries {
          if entry.item == item {
            any i in 0..at {
              entry.village_id == @villages[i].place_id and entry.is_of(town, town.villages[i])
            }
          }
        }
      }
    }

    entries.append(filing.for_review(shares[at], tallies))
  }

  entries.sort_by(entry => entry.item[..])
  entries
}

// Each place that has filed is there, and no item is listed twice. For every item, the rows, the
// total and the doubts are those that the filings come to.
pub spec fn TownReport.is_of(self, filings: TownFilings, known: Catalog) -> Bool {
  @town_id == filings.town_id
    and are_for(@places, filings)
    and @totals.all_distinct(total => total.item)
    and every item: Text, town: Town {
      if filings.come_to(town, item, known) {
        show_rows(@places, filings, item, town)
          and show_total(@totals, item, town)
          and if town.includes_no_more_than_it_asks() {
            lists_doubts(@for_review, item, town, filings.villages)
          }
      }
    }
}

// proofs/published.stet has what follows from its claim.
pub fn report(filings: TownFilings, known: Catalog) -> TownReport {
  claim result.is_of(filings, known)

  shares = filings.shares(known)
  tallies = filings.tallies(shares, known)
  TownReport {
    town_id: filings.town_id,
    name: filings.name,
    totals: totals_of(tallies),
    places: filings.places(shares, tallies),
    for_review: filings.for_review(shares, tallies),
  }
}

// The ways to give a place more, each with its own limit.
pub type Way = pledge | transfer

fn Need.room(self, way: Way) -> Amount {
  match way {
    :pledge => @can_pledge
    :transfer => @can_receive
  }
}

// The most that may be given to a place of something that holds these parts. That's enough to
// fill the part that takes the most, since a pack can't be split.
pub fn TownReport.most_by(self, way: Way, place_id: Int, parts: [Line]) -> Int {
  claim if @places.first_where(each => each.place_id == place_id) is some(place) {
    // So many leave no room for any of the parts, and one fewer would.
    result >= 0
      and place.needs.all(need => need.is_filled_by(way, result, parts))
      and (result == 0 or not place.needs.all(need => need.is_filled_by(way, result - 1, parts)))
  }

  place = @places.first_where(each => each.place_id == place_id) else panic("it has a request")
  var most = 0
  for need in place.needs {
    part = parts.first_where(each => each.item == need.item) else continue
    most = max(most, need.room(way).ceil_div(part.quantity))
  }

  most
}

spec fn Need.is_filled_by(self, way: Way, quantity: Int, parts: [Line]) -> Bool {
  part = parts.first_where(each => each.item == @item) else return true
  quantity * part.quantity >= if way == :pledge { @can_pledge } else { @can_receive }
}
