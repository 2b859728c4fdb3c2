// How far a pledge has got, and what it counts for. Lapsing is a matter of the clock, so no job has
// to run for a stale pledge to be released.
import json { Json }
import sql { Row }
import ./catalog { Amount }

// The amounts are in the pledge's own item or pack.
pub data Progress {
  quantity: Amount,
  shipped: Amount,     // All that has been sent.
  in_transit: Amount,  // The shipments that nobody has confirmed.
  delivered: Amount,   // What arrived of the others.
  lapses_at: Moment,
  is_withdrawn: Bool,
} where in_transit + delivered <= shipped <= quantity

pub Progress is Row

pub type Status = active | shipped | withdrawn | lapsed
pub Status is Json

pub fn Progress.status(self, now: Moment) -> Status {
  if @shipped == @quantity { return :shipped }
  if @is_withdrawn { return :withdrawn }
  if now >= @lapses_at { :lapsed } else { :active }
}

// What a pledge counts for: what the donor has delivered, has on the road and still promises.
pub data Donation { delivered: Amount = 0, in_transit: Amount = 0, pledged: Amount = 0 }

pub fn Progress.donation(self, now: Moment) -> Donation {
  // A pledge never counts as delivered, and what has been shipped doesn't lapse.
  claim result.delivered == @delivered and result.in_transit == @in_transit

  // The unshipped part counts until the pledge lapses or is withdrawn, and no longer.
  claim result.pledged
    == if now < @lapses_at and not @is_withdrawn { @quantity - @shipped } else { 0 }

  // No unit is counted at two stages.
  claim result.delivered + result.in_transit + result.pledged <= @quantity

  pledged = if @status(now) is :active { @quantity - @shipped } else { 0 }
  Donation { delivered: @delivered, in_transit: @in_transit, pledged }
}
