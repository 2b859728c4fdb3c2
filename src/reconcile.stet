// Turns what a town and its villages have filed into that town's part of the advisory.
import format { Flat }
import json { Json }
import ./catalog { Amount, Catalog, Counts, Line, amount_of }
import ./counting { Balance, Supply, Town, Village }
import ./doubts { Doubt }
import ./overlaps { Overlap }

// What one pledge counts for now, in its own item or pack.
pub data Promised { item: Text, supply: Supply }

// One place's request, at the revision that's in force, and the pledges to any of its revisions.
pub data Filing {
  request_id: Int,
  revision: Int,
  place_id: Int,
  name: Text,
  lines: List<Line>,
  promised: List<Promised>,
}

// `own` is the town's own request, which may not have come yet. `overlaps` are part of it.
pub data TownFilings {
  town_id: Int,
  name: Text,
  own: Filing? = none,
  overlaps: List<Overlap> = [],
  villages: List<Filing> = [],
}

// `can_pledge` is how much more this place could use. For a village, that takes in what's still
// open of its overlap, so it doesn't add up across places. `is_doubtful` marks both ends of a
// doubtful overlap.
pub data Need {
  item: Text,
  unit: Text,
  balance: Flat<Balance>,
  can_pledge: Amount,
  is_doubtful: Bool,
}

pub data PlaceReport {
  place_id: Int,
  name: Text,
  request_id: Int,
  revision: Int,
  needs: List<Need>,
}

pub data Total { item: Text, unit: Text, balance: Flat<Balance> }

pub data DoubtfulOverlap {
  village_id: Int,
  item: Text,
  doubt: Flat<Doubt>,
  town_requested: Amount,
  village_requested: Amount,
  included: Amount,
  separate: Amount,
}

pub data TownReport {
  town_id: Int,
  name: Text,
  totals: List<Total>,
  places: List<PlaceReport>,
  for_review: List<DoubtfulOverlap>,
}

pub TownReport is Json
pub Total is Json

// A filing, with its packs opened.
data Opened {
  requested: Counts = Map(),
  delivered: Counts = Map(),
  in_transit: Counts = Map(),
  pledged: Counts = Map(),
}

fn Filing.opened(self, known: Catalog) -> Opened {
  Opened {
    requested: known.count(@lines),
    delivered: known.count(@promised_lines(supply => supply.delivered)),
    in_transit: known.count(@promised_lines(supply => supply.in_transit)),
    pledged: known.count(@promised_lines(supply => supply.pledged)),
  }
}

fn Filing.promised_lines(self, part: fn(Supply) -> Amount) -> List<Line> {
  @promised
    .map(each => Line { item: each.item, quantity: part(each.supply) })
    .filter(line => line.quantity > 0)
}

// A delivery is still shown once a revision has dropped its line.
fn Opened.items(self) -> List<Text> { @requested.keys() + @delivered.keys() }

fn Opened.supply(self, item: Str) -> Supply {
  Supply {
    delivered: amount_of(@delivered, item),
    in_transit: amount_of(@in_transit, item),
    pledged: amount_of(@pledged, item),
  }
}

// Returns the figures for each plain item that any of the places has to do with, in order of code.
// Each has all of the villages, in the order of `filings.villages`.
fn by_item(filings: TownFilings, known: Catalog) -> List<(Text, Town)> {
  own = filings.own.map(filing => filing.opened(known)) else Opened {}
  villages = filings.villages.map(filing => filing.opened(known))
  declared = Map.of(filings.overlaps, overlap => ((overlap.village_id, overlap.item), overlap))

  var items = Set.of(own.items())
  for village in villages { items.extend(village.items()) }

  items.keys().sorted().map(item => {
    var town = Town { requested: amount_of(own.requested, item), supply: own.supply(item) }
    for at, village in villages {
      overlap = declared.get((filings.villages[at].place_id, item))
      town.villages.push(Village {
        requested: amount_of(village.requested, item),
        included: overlap?.included else 0,
        separate: overlap?.separate else 0,
        supply: village.supply(item),
      })
    }

    (item, town)
  })
}

fn Filing.empty_report(self) -> PlaceReport {
  PlaceReport {
    place_id: @place_id,
    name: @name,
    request_id: @request_id,
    revision: @revision,
    needs: [],
  }
}

// Leaves out an item that the place has neither asked for nor received.
fn PlaceReport.add(edit self, need: Need) {
  if need.balance.value.requested > 0 or need.balance.value.received > 0 { @needs.push(need) }
}

pub fn report(filings: TownFilings, known: Catalog) -> TownReport {
  var own = filings.own.map(filing => filing.empty_report())
  var villages = filings.villages.map(filing => filing.empty_report())
  var totals = List<Total>(), for_review = List<DoubtfulOverlap>()
  for (item, town) in by_item(filings, known) {
    unit = known.units[item]
    (at_town, found) = (town.balance(), doubts.find(town))
    totals.push(Total { item, unit, balance: Flat(town.total()) })
    if edit own is some(place) {
      is_doubtful = found.any(doubt => doubt is not none)
      place.add(Need { item, unit, balance: Flat(at_town), can_pledge: at_town.open, is_doubtful })
    }

    for at, village in town.villages {
      (can_pledge, is_doubtful) = (village.room(at_town), found[at] is not none)
      villages[at].add(Need {
        item,
        unit,
        balance: Flat(village.balance()),
        can_pledge,
        is_doubtful,
      })

      if found[at] is some(doubt) {
        for_review.push(DoubtfulOverlap {
          village_id: villages[at].place_id,
          item,
          doubt: Flat(doubt),
          town_requested: town.requested,
          village_requested: village.requested,
          included: village.included,
          separate: village.separate,
        })
      }
    }
  }

  if take own is some(place) { villages.insert(0, place) }
  TownReport { town_id: filings.town_id, name: filings.name, totals, places: villages, for_review }
}

// The most that may be pledged to a place of something that holds these parts. That's enough to
// fill the part that takes the most, since a pack can't be split.
pub fn TownReport.most_to_pledge(self, place_id: Int, parts: [Line]) -> Int {
  place = @places.first_where(each => each.place_id == place_id) else panic("it has a request")
  var most = 0
  for need in place.needs {
    part = parts.first_where(each => each.item == need.item) else continue
    most = max(most, need.can_pledge.ceil_div(part.quantity))
  }

  most
}
