// How one item's needs and supplies add up in one town and its villages.
//
// The part of a village's need that its town has included is counted in the town's balance, and the
// rest in the village's own. What's sent to a village meets its own part first, and then the part
// that the town has included. It never meets another place's need.
import json { Json }
import ./catalog { Amount }

pub spec type Stage = held | in_transit | pledged

// What a place holds, and what's coming to it. Each unit is at one stage.
pub data Supply { held: Amount = 0, in_transit: Amount = 0, pledged: Amount = 0 }

// How a place came by what it holds. That's what donors delivered and what transfers brought, less
// all that it has sent, arrived or not.
pub data Ledger { received: Amount = 0, transferred_in: Amount = 0, transferred_out: Amount = 0 }

pub spec fn Ledger.held(self) -> Int { @received + @transferred_in - @transferred_out }

// The town says that `included` of the village's need is in its own request, and that `separate`
// isn't.
pub data Village {
  requested: Amount,
  included: Amount = 0,
  separate: Amount = 0,
  supply: Supply = Supply {},
  ledger: Ledger = Ledger {},
}

pub data Town {
  requested: Amount,
  supply: Supply = Supply {},
  ledger: Ledger = Ledger {},
  villages: List<Village> = [],
}

// One row of the advisory, or the sum of several.
pub type Balance {
  pub readonly requested: Amount = 0,
  pub readonly overlap: Amount = 0,  // The part of `requested` that's counted in the town's row.
  pub readonly need: Amount = 0,
  pub readonly delivered: Amount = 0,
  pub readonly unmet: Amount = 0,
  pub readonly in_transit: Amount = 0,
  pub readonly pledged: Amount = 0,
  pub readonly open: Amount = 0,
  pub readonly received: Amount = 0,  // What donors have delivered to this place, needed or not.
  pub readonly surplus: Amount = 0,   // Goods that are held and meet no need.
  pub readonly transferred_in: Amount = 0,
  pub readonly transferred_out: Amount = 0,
  pub readonly waiting: Amount = 0,  // The part of `overlap` that hasn't reached the village.
}
  claim @requested == @overlap + @need
  claim @need == @delivered + @unmet
  claim @unmet == @in_transit + @pledged + @open

pub Balance is Json

pub spec type Column =
  | requested
  | overlap
  | need
  | delivered
  | unmet
  | in_transit
  | pledged
  | open
  | received
  | surplus
  | transferred_in
  | transferred_out
  | waiting

pub spec fn Balance.at(self, column: Column) -> Int {
  match column {
    :requested => @requested
    :overlap => @overlap
    :need => @need
    :delivered => @delivered
    :unmet => @unmet
    :in_transit => @in_transit
    :pledged => @pledged
    :open => @open
    :received => @received
    :surplus => @surplus
    :transferred_in => @transferred_in
    :transferred_out => @transferred_out
    :waiting => @waiting
  }
}

pub fn Balance.zero() -> Balance { Balance {} }

pub fn Balance.plus(self, other: Balance) -> Balance {
  claim every column: Column { result.at(column) == @at(column) + other.at(column) }

  Balance {
    requested: @requested + other.requested,
    overlap: @overlap + other.overlap,
    need: @need + other.need,
    delivered: @delivered + other.delivered,
    unmet: @unmet + other.unmet,
    in_transit: @in_transit + other.in_transit,
    pledged: @pledged + other.pledged,
    open: @open + other.open,
    received: @received + other.received,
    surplus: @surplus + other.surplus,
    transferred_in: @transferred_in + other.transferred_in,
    transferred_out: @transferred_out + other.transferred_out,
    waiting: @waiting + other.waiting,
  }
}

// The units that go toward a need of this size. The surest are used first.
fn Supply.toward(self, need: Amount) -> Supply {
  held = min(@held, need)
  in_transit = min(@in_transit, need - held)
  Supply { held, in_transit, pledged: min(@pledged, need - held - in_transit) }
}

// A town can't take more off a village than the village asks for.
pub fn Village.overlap(self) -> Amount { min(@included, @requested) }

// A village that takes no part in an item has no row for it, and changes none of its town's
// figures.
pub fn Village.takes_part(self) -> Bool {
  @requested > 0 or @supply.held > 0 or @included > 0 or @ledger != Ledger {}
}

fn Village.own_need(self) -> Amount { @requested - @overlap() }

// The part of a village's supply that meets the need that its town has included.
fn Village.toward_overlap(self) -> Supply {
  own = @supply.toward(@own_need())
  rest = Supply {
    held: @supply.held - own.held,
    in_transit: @supply.in_transit - own.in_transit,
    pledged: @supply.pledged - own.pledged,
  }

  rest.toward(@overlap())
}

fn balance(
  need: Amount,
  overlap: Amount,
  supply: Supply,
  ledger: Ledger,
  surplus: Amount,
  waiting: Amount,
) -> Balance {
  used = supply.toward(need)
  Balance {
    requested: need + overlap,
    overlap,
    need,
    delivered: used.held,
    unmet: need - used.held,
    in_transit: used.in_transit,
    pledged: used.pledged,
    open: need - used.held - used.in_transit - used.pledged,
    received: ledger.received,
    surplus,
    transferred_in: ledger.transferred_in,
    transferred_out: ledger.transferred_out,
    waiting,
  }
}

pub fn Village.balance(self) -> Balance {
  claim every column: Column { result.at(column) == @row(column) }

  surplus = max(@supply.held - @requested, 0)
  waiting = (@requested - @supply.held).clamp(0, @overlap())
  balance(@own_need(), @overlap(), @supply, @ledger, surplus, waiting)
}

pub fn Town.balance(self) -> Balance {
  claim every column: Column { result.at(column) == @row(column) }

  proof villages_add_up(@villages)
  supply = Supply {
    held: @supply.held + @villages.sum(village => village.toward_overlap().held),
    in_transit: @supply.in_transit + @villages.sum(village => village.toward_overlap().in_transit),
    pledged: @supply.pledged + @villages.sum(village => village.toward_overlap().pledged),
  }

  surplus = max(supply.held - @requested, 0)
  balance(@requested, 0, supply, @ledger, surplus, waiting: 0)
}

// How much more this village could be sent without any going to waste. `town` is its town's
// balance.
pub fn Village.room(self, town: Balance) -> Amount {
  claim result == @could_use(town.open)

  lacking = max(@requested - @supply.held - @supply.in_transit - @supply.pledged, 0)
  min(lacking, @balance().open + town.open)
}

// How much another place may send this village. A promise isn't goods, so pledges don't lower it.
pub fn Village.can_receive(self) -> Amount {
  claim result == @lacks(:in_transit)

  max(@requested - @supply.held - @supply.in_transit, 0)
}

// The town's balance and its villages', added up.
pub fn Town.total(self) -> Balance {
  // The rows add up to it, in every column.
  claim every column: Column { result.at(column) == @sum(column) }

  // An included need is counted once.
  claim result.need
    == @requested + @villages.sum(village => max(village.requested - village.included, 0))

  // Only goods that are held meet a need. Whatever is on its way or pledged only makes it less
  // open.
  claim result.unmet == @lacks(:held)
  claim result.pledged + result.open == @lacks(:in_transit)
  claim result.open == @lacks(:pledged)

  // Each unit that donors have delivered is counted once, and so is each that's held.
  claim result.received == @ledger.received + @villages.sum(village => village.ledger.received)
  claim result.delivered + result.surplus
    == @supply.held + @villages.sum(village => village.supply.held)

  proof villages_add_up(@villages)
  var total = @balance()
  for at, village in @villages {
    invariant every column: Column {
      total.at(column) == @row(column) + @villages[..at].sum(each => each.row(column))
    }

    invariant total.unmet == @balance().unmet + @villages[..at].sum(each => each.beyond_town(:held))
    invariant total.pledged + total.open
      == @balance().pledged
        + @balance().open
        + @villages[..at].sum(each => each.beyond_town(:in_transit))
    invariant total.open
      == @balance().open + @villages[..at].sum(each => each.beyond_town(:pledged))
    invariant total.delivered + total.surplus
      == @balance().delivered
        + @balance().surplus
        + @villages[..at].sum(each => each.supply.held - each.toward_overlap().held)

    total = total.plus(village.balance())
  }

  total
}

// How many units have got at least as far as this stage.
spec fn Supply.reached(self, stage: Stage) -> Int {
  match stage {
    :held => @held
    :in_transit => @held + @in_transit
    :pledged => @held + @in_transit + @pledged
  }
}

pub spec fn Village.lacks(self, stage: Stage) -> Int { max(@requested - @supply.reached(stage), 0) }

// A village looks to its town for what it lacks, up to the included part.
spec fn Village.from_town(self, stage: Stage) -> Int { min(@lacks(stage), @included) }
spec fn Village.beyond_town(self, stage: Stage) -> Int { max(@lacks(stage) - @included, 0) }

// What the town's own goods have to cover, once its villages have used theirs.
spec fn Town.looked_to_for(self, stage: Stage) -> Int {
  for_itself = @requested - @villages.sum(village => min(village.included, village.requested))
  for_itself + @villages.sum(village => village.from_town(stage))
}

spec fn Town.short_by(self, stage: Stage) -> Int {
  max(@looked_to_for(stage) - @supply.reached(stage), 0)
}

// What would still be lacking if just the units at this stage or further arrived.
spec fn Town.lacks(self, stage: Stage) -> Int {
  @short_by(stage) + @villages.sum(village => village.beyond_town(stage))
}

// What a village's row has to say.
pub spec fn Village.row(self, column: Column) -> Int {
  need = max(@requested - @included, 0)
  match column {
    :requested => @requested
    :overlap => min(@included, @requested)
    :need => need
    :delivered => min(@supply.held, need)
    :unmet => @beyond_town(:held)
    :in_transit => @beyond_town(:held) - @beyond_town(:in_transit)
    :pledged => @beyond_town(:in_transit) - @beyond_town(:pledged)
    :open => @beyond_town(:pledged)
    :received => @ledger.received
    :surplus => max(@supply.held - @requested, 0)
    :transferred_in => @ledger.transferred_in
    :transferred_out => @ledger.transferred_out
    :waiting => @from_town(:held)
  }
}

pub spec fn Village.could_use(self, open_at_town: Int) -> Int {
  @beyond_town(:pledged) + min(@from_town(:pledged), open_at_town)
}

// What the town's own row has to say.
pub spec fn Town.row(self, column: Column) -> Int {
  match column {
    :requested | :need => @requested
    :overlap | :waiting => 0
    :delivered => @requested - @short_by(:held)
    :unmet => @short_by(:held)
    :in_transit => @short_by(:held) - @short_by(:in_transit)
    :pledged => @short_by(:in_transit) - @short_by(:pledged)
    :open => @short_by(:pledged)
    :received => @ledger.received
    :surplus => max(@supply.held - @looked_to_for(:held), 0)
    :transferred_in => @ledger.transferred_in
    :transferred_out => @ledger.transferred_out
  }
}

pub spec fn Town.sum(self, column: Column) -> Int {
  @row(column) + @villages.sum(village => village.row(column))
}

// Each unit of an overlap is either supplied at the village, or looked for from the town.
proof fn villages_add_up(villages: [Village]) {
  spec overlaps = villages.sum(village => min(village.included, village.requested))
  spec held = villages.sum(village => village.toward_overlap().held)
  spec in_transit = villages.sum(village => village.toward_overlap().in_transit)
  spec pledged = villages.sum(village => village.toward_overlap().pledged)
  claim overlaps == held + villages.sum(village => village.from_town(:held))
  claim overlaps == held + in_transit + villages.sum(village => village.from_town(:in_transit))
  claim overlaps
    == held + in_transit + pledged + villages.sum(village => village.from_town(:pledged))
}

pub spec fn Town.is_short_for(self, whole: Town) -> Bool {
  @requested == whole.requested
    and @supply == whole.supply
    and @ledger == whole.ledger
    and @villages == whole.villages.filter(village => village.takes_part())
}

pub proof fn short_town_is_enough(short: Town, whole: Town, column: Column) {
  require short.is_short_for(whole)
  claim short.row(column) == whole.row(column) and short.sum(column) == whole.sum(column)
}

pub spec fn Town.includes_no_more_than_it_asks(self) -> Bool {
  @villages.sum(village => village.included) <= @requested
}

// If each place's supply begins with what its ledger says that it holds, the town's sums agree too.
pub proof fn held_is_delivered_or_surplus(town: Town) {
  require town.supply.held == town.ledger.held()
  require every village in town.villages { village.supply.held == village.ledger.held() }

  claim town.sum(:delivered) + town.sum(:surplus)
    == town.sum(:received) + town.sum(:transferred_in) - town.sum(:transferred_out)
}

// Removing overlaps never makes anyone's need vanish, as long as the town hasn't said that it
// includes more than it asks for.
pub proof fn no_need_is_hidden(town: Town) {
  require town.includes_no_more_than_it_asks()

  claim town.total().need >= town.requested
  claim town.total().need >= town.villages.sum(village => village.requested)

  // One village's plenty doesn't cover for another. Only what reached the town can.
  claim town.total().unmet + town.supply.held
    >= town.villages.sum(village => max(village.requested - village.supply.held, 0))
}

// A pledge to a village makes the total less open for as long as the village has room, and no
// longer. It leaves as much unmet as there was.
pub proof fn room_is_exact(before: Town, after: Town, at: Size, extra: Amount) {
  require at < before.villages.size, at < after.villages.size

  spec (was, now) = (before.villages[at], after.villages[at])

  require after.requested == before.requested, after.supply == before.supply
  require after.villages == before.villages.with_item_at(at, now)
  require now.requested == was.requested, now.included == was.included
  require now.supply.is_after_pledging(was.supply, extra)

  claim after.total().open == before.total().open - min(extra, was.room(before.balance()))
  claim after.total().unmet == before.total().unmet

  prove every stage: Stage {
    after.looked_to_for(stage) - now.from_town(stage)
      == before.looked_to_for(stage) - was.from_town(stage)
  }

  prove every stage: Stage {
    after.lacks(stage) - after.short_by(stage) - now.beyond_town(stage)
      == before.lacks(stage) - before.short_by(stage) - was.beyond_town(stage)
  }
}

// The same for a pledge to the town, whose room is what's open in its row.
pub proof fn open_is_exact(before: Town, after: Town, extra: Amount) {
  require after.requested == before.requested, after.villages == before.villages
  require after.supply.is_after_pledging(before.supply, extra)

  claim after.total().open == before.total().open - min(extra, before.balance().open)
  claim after.total().unmet == before.total().unmet
}

// A village whose need isn't included takes just its own row from one town's total to the other's.
// So moving it loses nothing in any column, and leaves both towns' own rows as they were.
pub proof fn moving_loses_nothing(
  old_town: Town,
  new_town: Town,
  left: Town,
  joined: Town,
  from: Size,
  to: Size,
  column: Column,
) {
  require from < old_town.villages.size, to <= new_town.villages.size

  spec (were, are) = (old_town.villages, new_town.villages)
  spec village = were[from]

  require village.included == 0
  require left == Town { ..old_town, villages: were[..from] + were[from + 1..] }
  require joined == Town { ..new_town, villages: are[..to] + [village] + are[to..] }

  claim left.row(column) == old_town.row(column) and joined.row(column) == new_town.row(column)
  claim left.sum(column) == old_town.sum(column) - village.row(column)
  claim joined.sum(column) == new_town.sum(column) + village.row(column)
}

spec fn Supply.is_after_pledging(self, before: Supply, extra: Int) -> Bool {
  @held == before.held and @in_transit == before.in_transit and @pledged == before.pledged + extra
}
