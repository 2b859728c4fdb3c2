// From a town's filings to the figures for each plain item.
part of reconcile

spec fn Filing.asks(self, item: Str, known: Catalog) -> Int { known.amount_in(@lines, item) }

// Each pledge counts by its contents, and at the stages that its parts have reached.
spec fn Filing.has_at(self, stage: Stage, item: Str, known: Catalog) -> Int {
  match stage {
    :delivered => @promised.sum(each => each.supply.delivered * known.per_unit(each.item, item))
    :in_transit => @promised.sum(each => each.supply.in_transit * known.per_unit(each.item, item))
    :pledged => @promised.sum(each => each.supply.pledged * known.per_unit(each.item, item))
  }
}

spec fn Filing.has_supply(self, supply: Supply, item: Str, known: Catalog) -> Bool {
  supply.delivered == @has_at(:delivered, item, known)
    and supply.in_transit == @has_at(:in_transit, item, known)
    and supply.pledged == @has_at(:pledged, item, known)
}

spec fn TownFilings.has_village(
  self,
  filing: Filing,
  village: Village,
  item: Str,
  known: Catalog,
) -> Bool {
  said = overlaps.said_about(@overlaps, filing.place_id, item)
  village.requested == filing.asks(item, known)
    and village.included == (said?.included else 0)
    and village.separate == (said?.separate else 0)
    and filing.has_supply(village.supply, item, known)
}

// Whether `town` has the figures that these filings give for one plain item.
pub spec fn TownFilings.come_to(self, town: Town, item: Str, known: Catalog) -> Bool {
  is_own_right = if @own is some(own) {
    town.requested == own.asks(item, known) and own.has_supply(town.supply, item, known)
  } else {
    town.requested == 0 and town.supply == Supply {}
  }

  is_own_right
    and town.villages.size == @villages.size
    and every at, filing in @villages { @has_village(filing, town.villages[at], item, known) }
}

// Nobody asks for the item, and none of it has arrived.
spec fn is_unheard_of(town: Town) -> Bool {
  town.requested == 0
    and town.supply.delivered == 0
    and every village in town.villages { village.requested == 0 and village.supply.delivered == 0 }
}

// A filing, with its packs opened.
data Opened {
  requested: Counts = Map(),
  delivered: Counts = Map(),
  in_transit: Counts = Map(),
  pledged: Counts = Map(),
}

spec fn Opened.is_of(self, filing: Filing, known: Catalog) -> Bool {
  every item: Text {
    amount_of(@requested, item) == filing.asks(item, known)
      and filing.has_supply(@supply(item), item, known)
  }
}

fn Filing.opened(self, known: Catalog) -> Opened {
  claim result.is_of(self, known)

  Opened {
    requested: known.count(@lines),
    delivered: @count_at(:delivered, known),
    in_transit: @count_at(:in_transit, known),
    pledged: @count_at(:pledged, known),
  }
}

fn Filing.count_at(self, stage: Stage, known: Catalog) -> Counts {
  claim every item: Text { amount_of(result, item) == @has_at(stage, item, known) }

  lines = @promised.map(each => Line { item: each.item, quantity: each.supply.at(stage) })
  counts = known.count(lines.filter(line => line.quantity > 0))

  // Without this step, the claim takes a long search.
  prove every item: Text {
    amount_of(counts, item)
      == @promised.sum(each => each.supply.at(stage) * known.per_unit(each.item, item))
  }

  counts
}

fn Opened.supply(self, item: Str) -> Supply {
  Supply {
    delivered: amount_of(@delivered, item),
    in_transit: amount_of(@in_transit, item),
    pledged: amount_of(@pledged, item),
  }
}

// A delivery is still shown once a revision has dropped its line.
fn Opened.add_items(self, edit items: Set<Text>) {
  claim every item: Text {
    items.has(item) == ((old items).has(item) or @mentions(item))
  }

  items.extend(@requested.keys())
  items.extend(@delivered.keys())
}

spec fn Opened.mentions(self, item: Str) -> Bool { @requested.has(item) or @delivered.has(item) }

fn items_in(own: Opened, villages: [Opened]) -> List<Text> {
  claim result.all_distinct(item => item)
  claim every item: Text {
    if own.mentions(item) { result.has(item) }
  }

  claim every village in villages {
    every item: Text {
      if village.mentions(item) { result.has(item) }
    }
  }

  var items = Set<Text>()
  own.add_items(edit items)
  for at, village in villages {
    invariant every item: Text {
      if own.mentions(item) { items.has(item) }
    }

    invariant every i in 0..at {
      every item: Text {
        if villages[i].mentions(item) { items.has(item) }
      }
    }

    village.add_items(edit items)
  }

  items.keys().sorted()
}

// A town's filings, with their packs opened.
data OpenedTown { own: Opened, villages: List<Opened>, declared: overlaps.Declared }

spec fn OpenedTown.is_of(self, filings: TownFilings, known: Catalog) -> Bool {
  is_own_right = if filings.own is some(own) {
    @own.is_of(own, known)
  } else {
    every item: Text {
      amount_of(@own.requested, item) == 0 and @own.supply(item) == Supply {}
    }
  }

  is_own_right
    and @villages.size == filings.villages.size
    and (every at, filing in filings.villages { @villages[at].is_of(filing, known) })
    and every id: Int, item: Text {
      @declared.get((id, item)) == overlaps.said_about(filings.overlaps, id, item)
    }
}

fn TownFilings.opened(self, known: Catalog) -> OpenedTown {
  claim result.is_of(self, known)

  OpenedTown {
    own: @own.map(filing => filing.opened(known)) else Opened {},
    villages: @villages.map(filing => filing.opened(known)),
    declared: overlaps.by_key(@overlaps),
  }
}

fn OpenedTown.figures(self, filings: TownFilings, item: Str) -> Town {
  claim every known: Catalog {
    if @is_of(filings, known) { filings.come_to(result, item, known) }
  }

  var villages = List<Village>()
  for at, village in @villages {
    invariant villages.size == at
    invariant every known: Catalog {
      if @is_of(filings, known) {
        every i in 0..at {
          filings.has_village(filings.villages[i], villages[i], item, known)
        }
      }
    }

    overlap = @declared.get((filings.villages[at].place_id, item))
    villages.push(Village {
      requested: amount_of(village.requested, item),
      included: overlap?.included else 0,
      separate: overlap?.separate else 0,
      supply: village.supply(item),
    })
  }

  Town { requested: amount_of(@own.requested, item), supply: @own.supply(item), villages }
}

// Returns the figures for each plain item that any of the places has to do with, in order of code.
// Each has all of the villages, in the order of `filings.villages`.
fn by_item(filings: TownFilings, known: Catalog) -> List<(Text, Town)> {
  claim every (item, town) in result { filings.come_to(town, item, known) }
  claim result.all_distinct(entry => entry.0)
  claim every item: Text, town: Town {
    if filings.come_to(town, item, known) {
      is_unheard_of(town) or result.any(entry => entry.0 == item)
    }
  }

  opened = filings.opened(known)
  items = items_in(opened.own, opened.villages)
  entries = items.map(item => (item, opened.figures(filings, item)))
  prove entries.size == items.size and every i, item in items { entries[i].0 == item }
  prove every item: Text, town: Town {
    if filings.come_to(town, item, known) and not items.has(item) { is_unheard_of(town) }
  }

  entries
}
