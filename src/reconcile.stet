// Turns what a town and its villages have filed into that town's part of the advisory.
import format { Flat }
import json { Json }
import ./catalog { Amount, Catalog, Counts, Line, amount_of }
import ./counting { Balance, Stage, Supply, Town, Village }
import ./doubts { Doubt }
import ./overlaps { Overlap }

// What one pledge counts for now, in its own item or pack.
pub data Promised { item: Text, supply: Supply }

// One place's request, at the revision that's in force, and the pledges to any of its revisions.
pub data Filing {
  request_id: Int,
  revision: Int,
  place_id: Int,
  name: Text,
  lines: List<Line>,
  promised: List<Promised>,
}

// `own` is the town's own request, which may not have come yet. `overlaps` are part of it.
pub data TownFilings {
  town_id: Int,
  name: Text,
  own: Filing? = none,
  overlaps: List<Overlap> = [],
  villages: List<Filing> = [],
}

// `can_pledge` is how much more this place could use. For a village, that takes in what's still
// open of its overlap, so it doesn't add up across places. `is_doubtful` marks both ends of a
// doubtful overlap.
pub data Need {
  item: Text,
  unit: Text,
  balance: Flat<Balance>,
  can_pledge: Amount,
  is_doubtful: Bool,
}

pub data PlaceReport {
  place_id: Int,
  name: Text,
  request_id: Int,
  revision: Int,
  needs: List<Need>,
}

pub data Total { item: Text, unit: Text, balance: Flat<Balance> }

pub data DoubtfulOverlap {
  village_id: Int,
  item: Text,
  doubt: Flat<Doubt>,
  town_requested: Amount,
  village_requested: Amount,
  included: Amount,
  separate: Amount,
}

pub data TownReport {
  town_id: Int,
  name: Text,
  totals: List<Total>,
  places: List<PlaceReport>,
  for_review: List<DoubtfulOverlap>,
}

pub TownReport is Json
pub Total is Json

// ## From the filings to each item's figures

spec fn Filing.asks(self, item: Str, known: Catalog) -> Int { known.amount_in(@lines, item) }

// Each pledge counts by its contents, and at the stages that its parts have reached.
spec fn Filing.has_at(self, stage: Stage, item: Str, known: Catalog) -> Int {
  @promised.sum(each => each.supply.at(stage) * known.per_unit(each.item, item))
}

spec fn Filing.has_supply(self, supply: Supply, item: Str, known: Catalog) -> Bool {
  supply.delivered == @has_at(:delivered, item, known)
    and supply.in_transit == @has_at(:in_transit, item, known)
    and supply.pledged == @has_at(:pledged, item, known)
}

spec fn TownFilings.has_village(
  self,
  filing: Filing,
  village: Village,
  item: Str,
  known: Catalog,
) -> Bool {
  said = overlaps.said_about(@overlaps, filing.place_id, item)
  village.requested == filing.asks(item, known)
    and village.included == (said?.included else 0)
    and village.separate == (said?.separate else 0)
    and filing.has_supply(village.supply, item, known)
}

// Whether `town` has the figures that these filings give for one plain item.
pub spec fn TownFilings.come_to(self, town: Town, item: Str, known: Catalog) -> Bool {
  is_own_right = if @own is some(own) {
    town.requested == own.asks(item, known) and own.has_supply(town.supply, item, known)
  } else {
    town.requested == 0 and town.supply == Supply {}
  }

  is_own_right
    and town.villages.size == @villages.size
    and every at, filing in @villages { @has_village(filing, town.villages[at], item, known) }
}

// Nobody asks for the item, and none of it has arrived.
spec fn is_unheard_of(town: Town) -> Bool {
  town.requested == 0
    and town.supply.delivered == 0
    and every village in town.villages { village.requested == 0 and village.supply.delivered == 0 }
}

// A filing, with its packs opened.
data Opened {
  requested: Counts = Map(),
  delivered: Counts = Map(),
  in_transit: Counts = Map(),
  pledged: Counts = Map(),
}

spec fn Opened.is_of(self, filing: Filing, known: Catalog) -> Bool {
  every item: Text {
    amount_of(@requested, item) == filing.asks(item, known)
      and filing.has_supply(@supply(item), item, known)
  }
}

fn Filing.opened(self, known: Catalog) -> Opened {
  claim result.is_of(self, known)

  Opened {
    requested: known.count(@lines),
    delivered: @count_at(:delivered, known),
    in_transit: @count_at(:in_transit, known),
    pledged: @count_at(:pledged, known),
  }
}

fn Filing.count_at(self, stage: Stage, known: Catalog) -> Counts {
  claim every item: Text { amount_of(result, item) == @has_at(stage, item, known) }

  lines = @promised.map(each => Line { item: each.item, quantity: each.supply.at(stage) })
  known.count(lines.filter(line => line.quantity > 0))
}

fn Opened.supply(self, item: Str) -> Supply {
  Supply {
    delivered: amount_of(@delivered, item),
    in_transit: amount_of(@in_transit, item),
    pledged: amount_of(@pledged, item),
  }
}

// A delivery is still shown once a revision has dropped its line.
fn Opened.add_items(self, edit items: Set<Text>) {
  claim every item: Text {
    items.has(item) == ((old items).has(item) or @mentions(item))
  }

  items.extend(@requested.keys())
  items.extend(@delivered.keys())
}

spec fn Opened.mentions(self, item: Str) -> Bool { @requested.has(item) or @delivered.has(item) }

fn items_in(own: Opened, villages: [Opened]) -> List<Text> {
  claim result.all_distinct(item => item)
  claim every item: Text {
    if own.mentions(item) { result.has(item) }
  }

  claim every village in villages {
    every item: Text {
      if village.mentions(item) { result.has(item) }
    }
  }

  var items = Set<Text>()
  own.add_items(edit items)
  for at, village in villages {
    invariant every item: Text {
      if own.mentions(item) { items.has(item) }
    }

    invariant every i in 0..at {
      every item: Text {
        if villages[i].mentions(item) { items.has(item) }
      }
    }

    village.add_items(edit items)
  }

  items.keys().sorted()
}

// A town's filings, with their packs opened.
data OpenedTown { own: Opened, villages: List<Opened>, declared: overlaps.Declared }

spec fn OpenedTown.is_of(self, filings: TownFilings, known: Catalog) -> Bool {
  is_own_right = if filings.own is some(own) {
    @own.is_of(own, known)
  } else {
    every item: Text {
      amount_of(@own.requested, item) == 0 and @own.supply(item) == Supply {}
    }
  }

  is_own_right
    and @villages.size == filings.villages.size
    and (every at, filing in filings.villages { @villages[at].is_of(filing, known) })
    and every id: Int, item: Text {
      @declared.get((id, item)) == overlaps.said_about(filings.overlaps, id, item)
    }
}

fn TownFilings.opened(self, known: Catalog) -> OpenedTown {
  claim result.is_of(self, known)

  OpenedTown {
    own: @own.map(filing => filing.opened(known)) else Opened {},
    villages: @villages.map(filing => filing.opened(known)),
    declared: overlaps.by_key(@overlaps),
  }
}

fn OpenedTown.figures(self, filings: TownFilings, item: Str) -> Town {
  claim every known: Catalog {
    if @is_of(filings, known) { filings.come_to(result, item, known) }
  }

  var villages = List<Village>()
  for at, village in @villages {
    invariant villages.size == at
    invariant every known: Catalog {
      if @is_of(filings, known) {
        every i in 0..at {
          filings.has_village(filings.villages[i], villages[i], item, known)
        }
      }
    }

    overlap = @declared.get((filings.villages[at].place_id, item))
    villages.push(Village {
      requested: amount_of(village.requested, item),
      included: overlap?.included else 0,
      separate: overlap?.separate else 0,
      supply: village.supply(item),
    })
  }

  Town { requested: amount_of(@own.requested, item), supply: @own.supply(item), villages }
}

// Returns the figures for each plain item that any of the places has to do with, in order of code.
// Each has all of the villages, in the order of `filings.villages`.
fn by_item(filings: TownFilings, known: Catalog) -> List<(Text, Town)> {
  claim every (item, town) in result { filings.come_to(town, item, known) }
  claim result.all_distinct(entry => entry.0)
  claim every item: Text, town: Town {
    if filings.come_to(town, item, known) {
      is_unheard_of(town) or result.any(entry => entry.0 == item)
    }
  }

  opened = filings.opened(known)
  items = items_in(opened.own, opened.villages)
  entries = items.map(item => (item, opened.figures(filings, item)))
  prove entries.size == items.size and every i, item in items { entries[i].0 == item }
  prove every item: Text, town: Town {
    if filings.come_to(town, item, known) and not items.has(item) { is_unheard_of(town) }
  }

  entries
}

// ## From the figures to the advisory

fn Filing.empty_report(self) -> PlaceReport {
  PlaceReport {
    place_id: @place_id,
    name: @name,
    request_id: @request_id,
    revision: @revision,
    needs: [],
  }
}

// Leaves out an item that the place has neither asked for nor received.
fn PlaceReport.add(edit self, need: Need) {
  if need.balance.value.requested > 0 or need.balance.value.received > 0 { @needs.push(need) }
}

pub fn report(filings: TownFilings, known: Catalog) -> TownReport {
  var own = filings.own.map(filing => filing.empty_report())
  var villages = filings.villages.map(filing => filing.empty_report())
  var totals = List<Total>(), for_review = List<DoubtfulOverlap>()
  for (item, town) in by_item(filings, known) {
    unit = known.units[item]
    (at_town, found) = (town.balance(), doubts.find(town))
    totals.push(Total { item, unit, balance: Flat(town.total()) })
    if edit own is some(place) {
      is_doubtful = found.any(doubt => doubt is not none)
      place.add(Need { item, unit, balance: Flat(at_town), can_pledge: at_town.open, is_doubtful })
    }

    for at, village in town.villages {
      (can_pledge, is_doubtful) = (village.room(at_town), found[at] is not none)
      villages[at].add(Need {
        item,
        unit,
        balance: Flat(village.balance()),
        can_pledge,
        is_doubtful,
      })

      if found[at] is some(doubt) {
        for_review.push(DoubtfulOverlap {
          village_id: villages[at].place_id,
          item,
          doubt: Flat(doubt),
          town_requested: town.requested,
          village_requested: village.requested,
          included: village.included,
          separate: village.separate,
        })
      }
    }
  }

  if take own is some(place) { villages.insert(0, place) }
  TownReport { town_id: filings.town_id, name: filings.name, totals, places: villages, for_review }
}

// The most that may be pledged to a place of something that holds these parts. That's enough to
// fill the part that takes the most, since a pack can't be split.
pub fn TownReport.most_to_pledge(self, place_id: Int, parts: [Line]) -> Int {
  place = @places.first_where(each => each.place_id == place_id) else panic("it has a request")
  var most = 0
  for need in place.needs {
    part = parts.first_where(each => each.item == need.item) else continue
    most = max(most, need.can_pledge.ceil_div(part.quantity))
  }

  most
}
