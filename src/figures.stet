// From a town's filings to the figures for each plain item.
part of reconcile

spec fn Filing.asks(self, item: Str, known: Catalog) -> Int { known.amount_in(@lines, item) }

// The ways in which goods count at a place.
type Flow = received | transferred_in | transferred_out | in_transit | pledged

// Pledges and transfers count by their contents. On the road, one is as good as the other.
spec fn Filing.has(self, flow: Flow, item: Str, known: Catalog) -> Int {
  match flow {
    :received => @promised.sum(each => each.donation.delivered * known.per_unit(each.item, item))
    :transferred_in => @transferred.sum(each => each.arrived * known.per_unit(each.item, item))
    :transferred_out => @transferred.sum(each => each.sent * known.per_unit(each.item, item))
    :in_transit => @promised.sum(each => each.donation.in_transit * known.per_unit(each.item, item))
      + @transferred.sum(each => each.arriving * known.per_unit(each.item, item))
    :pledged => @promised.sum(each => each.donation.pledged * known.per_unit(each.item, item))
  }
}

spec fn Filing.holds(self, item: Str, known: Catalog) -> Int {
  @has(:received, item, known)
    + @has(:transferred_in, item, known)
    - @has(:transferred_out, item, known)
}

spec fn Filing.has_goods(self, supply: Supply, ledger: Ledger, item: Str, known: Catalog) -> Bool {
  supply.held == @holds(item, known)
    and supply.in_transit == @has(:in_transit, item, known)
    and supply.pledged == @has(:pledged, item, known)
    and ledger.received == @has(:received, item, known)
    and ledger.transferred_in == @has(:transferred_in, item, known)
    and ledger.transferred_out == @has(:transferred_out, item, known)
}

spec fn TownFilings.has_village(
  self,
  filing: Filing,
  village: Village,
  item: Str,
  known: Catalog,
) -> Bool {
  said = overlaps.said_about(@overlaps, filing.place_id, item)
  village.requested == filing.asks(item, known)
    and village.included == (said?.included else 0)
    and village.separate == (said?.separate else 0)
    and filing.has_goods(village.supply, village.ledger, item, known)
}

// Whether `town` has the figures that these filings give for one plain item.
pub spec fn TownFilings.come_to(self, town: Town, item: Str, known: Catalog) -> Bool {
  is_own_right = if @own is some(own) {
    town.requested == own.asks(item, known) and own.has_goods(town.supply, town.ledger, item, known)
  } else {
    town.requested == 0 and town.supply == Supply {} and town.ledger == Ledger {}
  }

  is_own_right
    and town.villages.size == @villages.size
    and every at, filing in @villages { @has_village(filing, town.villages[at], item, known) }
}

// Nobody asks for the item, and none of it has arrived.
spec fn is_unheard_of(town: Town) -> Bool {
  town.requested == 0
    and town.supply.held == 0
    and town.ledger == Ledger {}
    and every village in town.villages {
      village.requested == 0 and village.supply.held == 0 and village.ledger == Ledger {}
    }
}

// What a place has had and has sent, with its packs opened. `held` lists each item that has ever
// been there, even if none is left.
type Stock {
  received: Counts = Map(),
  transferred_in: Counts = Map(),
  transferred_out: Counts = Map(),
  held: Counts = Map(),
}
  claim every item: Text {
    if not @held.has(item) { @ledger(item) == Ledger {} }
  }

fn Stock.ledger(self, item: Str) -> Ledger {
  Ledger {
    received: amount_of(@received, item),
    transferred_in: amount_of(@transferred_in, item),
    transferred_out: amount_of(@transferred_out, item),
  }
}

fn Filing.stock(self, known: Catalog) -> Stock {
  claim every item: Text {
    amount_of(result.received, item) == @has(:received, item, known)
      and amount_of(result.transferred_in, item) == @has(:transferred_in, item, known)
      and amount_of(result.transferred_out, item) == @has(:transferred_out, item, known)
      and amount_of(result.held, item) == @holds(item, known)
  }

  received = @count(:received, known)
  transferred_in = @count(:transferred_in, known)
  transferred_out = @count(:transferred_out, known)

  var held = copy received
  catalog.add_all(edit held, transferred_in)
  catalog.take_all(edit held, transferred_out)
  Stock { received, transferred_in, transferred_out, held }
}

// Whether the place holds these goods, loose or in any packs.
pub fn Filing.can_give_up(self, goods: Line, known: Catalog) -> Bool {
  // It's just when that would leave the place with no less than nothing of anything.
  claim result == every item: Text { @holds(item, known) >= known.amount_in([goods], item) }

  held = @stock(known).held
  known.count([goods]).all((item, amount) => amount <= amount_of(held, item))
}

// A filing, with its packs opened.
data Opened {
  requested: Counts = Map(),
  stock: Stock = Stock {},
  in_transit: Counts = Map(),
  pledged: Counts = Map(),
}

spec fn Opened.is_of(self, filing: Filing, known: Catalog) -> Bool {
  every item: Text {
    amount_of(@requested, item) == filing.asks(item, known)
      and filing.has_goods(@supply(item), @stock.ledger(item), item, known)
  }
}

fn Filing.opened(self, known: Catalog) -> Opened {
  claim result.is_of(self, known)

  Opened {
    requested: known.count(@lines),
    stock: @stock(known),
    in_transit: @count(:in_transit, known),
    pledged: @count(:pledged, known),
  }
}

fn Filing.count(self, flow: Flow, known: Catalog) -> Counts {
  claim every item: Text { amount_of(result, item) == @has(flow, item, known) }

  lines = match flow {
    :received => @promised.map(each => Line { item: each.item, quantity: each.donation.delivered })
    :transferred_in => @transferred.map(each => Line { item: each.item, quantity: each.arrived })
    :transferred_out => @transferred.map(each => Line { item: each.item, quantity: each.sent })
    :in_transit => @promised.map(each => Line {
      item: each.item,
      quantity: each.donation.in_transit,
    }) + @transferred.map(each => Line { item: each.item, quantity: each.arriving })
    :pledged => @promised.map(each => Line { item: each.item, quantity: each.donation.pledged })
  }

  // Without this step, the search reaches its limit.
  prove every item: Text { known.amount_in(lines, item) == @has(flow, item, known) }

  known.count(lines.filter(line => line.quantity > 0))
}

fn Opened.supply(self, item: Str) -> Supply {
  Supply {
    held: amount_of(@stock.held, item),
    in_transit: amount_of(@in_transit, item),
    pledged: amount_of(@pledged, item),
  }
}

// A village's figures for each plain item that it takes part in, in order of code.
type Shares = Map<Text, Village>

spec fn says(shares: Shares, item: Str, village: Village) -> Bool {
  shares.get(item) == if village.takes_part() { some(village) } else { none }
}

spec fn TownFilings.has_shares(self, filing: Filing, shares: Shares, known: Catalog) -> Bool {
  every item: Text, village: Village {
    if @has_village(filing, village, item, known) { says(shares, item, village) }
  }
}

// `said` is what the town has said about this village. A delivery is still shown once a revision
// has dropped its line.
fn Opened.shares(self, said: Map<Text, Overlap>) -> Shares {
  claim every item: Text { says(result, item, @village(item, said)) }

  items = (@requested.keys() + @stock.held.keys() + said.keys()).sorted()
  var shares = Shares()
  for at, item in items {
    invariant every code: Text {
      if items[..at].has(code) {
        says(shares, code, @village(code, said))
      } else {
        not shares.has(code)
      }
    }

    village = @village(item, said)
    if village.takes_part() { shares[item] = village }
  }

  shares
}

fn Opened.village(self, item: Str, said: Map<Text, Overlap>) -> Village {
  overlap = said.get(item)
  Village {
    requested: amount_of(@requested, item),
    included: overlap?.included else 0,
    separate: overlap?.separate else 0,
    supply: @supply(item),
    ledger: @stock.ledger(item),
  }
}

spec fn TownFilings.have_shares(self, villages: [Shares], known: Catalog) -> Bool {
  villages.size == @villages.size
    and every at, filing in @villages { @has_shares(filing, villages[at], known) }
}

// Only one village's packs are open at a time, since most of what they hold may make no row.
fn TownFilings.shares(self, known: Catalog) -> List<Shares> {
  claim @have_shares(result, known)

  said = overlaps.by_village(@overlaps)
  var villages = List<Shares>()
  for at, filing in @villages {
    invariant villages.size == at

    shares = filing.opened(known).shares(said.get(filing.place_id) else Map())
    prove @has_shares(filing, shares, known)
    villages.push(shares)
  }

  villages
}

spec fn in_item(villages: [Shares], item: Str) -> [Village] {
  last = villages.last() else return []
  earlier = in_item(villages[..villages.size - 1], item)
  if last.get(item) is some(village) { earlier + [village] } else { earlier }
}

spec fn listed_for(towns: Map<Text, List<Village>>, item: Str) -> [Village] {
  if towns.get(item) is some(villages) { villages } else { [] }
}

// Returns the villages that take part in each item.
fn by_item(villages: [Shares]) -> Map<Text, List<Village>> {
  claim every item: Text { listed_for(result, item) == in_item(villages, item) }

  var found = Map<Text, List<Village>>()
  for shares in villages { add_village(edit found, shares) }

  found
}

fn add_village(edit found: Map<Text, List<Village>>, shares: Shares) {
  claim every item: Text {
    spec earlier = listed_for(old found, item)
    listed_for(found, item)
      == if shares.get(item) is some(village) { earlier + [village] } else { earlier }
  }

  for item, village in shares { found.get_or_insert(item, []).push(village) }
}

// Whether there's a tally for each item that these filings have to do with.
spec fn are_of(tallies: Tallies, filings: TownFilings, known: Catalog) -> Bool {
  every item: Text, town: Town {
    if filings.come_to(town, item, known) { has_right(tallies, item, town) }
  }
}

fn TownFilings.tallies(self, shares: [Shares], known: Catalog) -> Tallies {
  proved require @have_shares(shares, known)
  claim are_of(result, self, known)

  own = @own.map(filing => filing.opened(known)) else Opened {}
  tallies = own.tallies(by_item(shares), known)
  prove every item: Text, town: Town {
    if @come_to(town, item, known) {
      in_item(shares, item) == town.villages.filter(village => village.takes_part())
    }
  } by {
    shares_are_filtered(shares, town.villages, item)
  }

  tallies
}

proof fn shares_are_filtered(shares: [Shares], villages: [Village], item: Str) {
  require shares.size == villages.size
  require every at, village in villages { says(shares[at], item, village) }
  claim in_item(shares, item) == villages.filter(village => village.takes_part())

  if not shares.is_empty() {
    shares_are_filtered(shares[..shares.size - 1], villages[..shares.size - 1], item)
  }
}

// `self` is the town's own filing.
fn Opened.tallies(self, villages: Map<Text, List<Village>>, known: Catalog) -> Tallies {
  claim every item: Text, town: Town {
    if town.requested == amount_of(@requested, item)
        and town.supply == @supply(item)
        and town.ledger == @stock.ledger(item)
        and listed_for(villages, item) == town.villages.filter(village => village.takes_part()) {
      has_right(result, item, town)
    }
  }

  items = (@requested.keys() + @stock.held.keys() + villages.keys()).sorted()
  var tallies = Tallies()
  for at, item in items {
    invariant every code: Text { tallies.has(code) == items[..at].has(code) }
    invariant every code: Text, town: Town {
      if town.requested == amount_of(@requested, code)
          and town.supply == @supply(code)
          and town.ledger == @stock.ledger(code)
          and listed_for(villages, code) == town.villages.filter(village => village.takes_part()) {
        if tallies.get(code) is some(tally) { tally.is_of(town) }
      }
    }

    if tallies.has(item) { continue }
    short = Town {
      requested: amount_of(@requested, item),
      supply: @supply(item),
      ledger: @stock.ledger(item),
      villages: villages.get(item) else [],
    }

    tallies[item] = Tally.of(short, known.units[item])
  }

  tallies
}
