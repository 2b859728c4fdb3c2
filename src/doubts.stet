// Which overlaps the agency should look at. A doubt is worked out from the lists that are in force,
// so it appears when a village revises, and goes when the town's declaration fits again.
import json { Json }
import ./catalog { Amount }
import ./counting { Town, Village }

// undeclared: the village asks for more than the town has spoken for, and the town's request has
//   room to include it. It's counted in both places, so the total may be too high.
// outdated: the village asks for less than the town has spoken for, so the town may have included a
//   need that's gone.
pub type Reason = undeclared | outdated
pub Reason is Json

// `at_stake` is the most that the total could be too high by, on this village's account.
pub data Doubt { reason: Reason, at_stake: Amount }

// Returns an answer for each of the town's villages.
pub fn find(town: Town) -> List<Doubt?> {
  claim result.size == town.villages.size
  claim every at, village in town.villages { is_right(result[at], town, village) }

  // Where the town has said nothing of a need that both ask for, it's never passed in silence,
  // unless all that the town asks for is matched to other villages.
  claim every at, village in town.villages {
    if village.requested > 0 and village.included + village.separate == 0 and result[at] is none {
      town.requested <= town.villages.sum(each => min(each.included, each.requested))
    }
  }

  // No doubt is listed with nothing at stake.
  claim every answer in result {
    if answer is some(doubt) { doubt.at_stake > 0 }
  }

  unmatched = unmatched_in(town)
  town.villages.map(village => doubt_about(village, unmatched))
}

// The part of the town's request that isn't any village's overlap.
pub fn unmatched_in(town: Town) -> Int {
  claim is_unmatched_in(town, result)

  town.requested - town.villages.sum(village => village.overlap())
}

pub spec fn is_unmatched_in(town: Town, amount: Int) -> Bool {
  amount == town.requested - town.villages.sum(each => min(each.included, each.requested))
}

pub fn doubt_about(village: Village, unmatched: Int) -> Doubt? {
  claim every town: Town {
    if is_unmatched_in(town, unmatched) { is_right(result, town, village) }
  }

  unspoken = village.requested - village.included - village.separate
  if unspoken > 0 and unmatched > 0 {
    Doubt { reason: :undeclared, at_stake: min(unspoken, unmatched) }
  } else if unspoken < 0 and village.included > 0 {
    Doubt { reason: :outdated, at_stake: min(-unspoken, village.included) }
  } else {
    none
  }
}

pub spec fn is_doubtful(town: Town, village: Village) -> Bool {
  may_be_counted_twice(town, village) or may_be_gone(village)
}

// Whether this is what has to be said about the village.
pub spec fn is_right(answer: Doubt?, town: Town, village: Village) -> Bool {
  doubt = answer else return not is_doubtful(town, village)
  match doubt.reason {
    :undeclared => may_be_counted_twice(town, village)
      and doubt.at_stake == min(
        village.requested - village.included - village.separate,
        town.requested - town.villages.sum(each => min(each.included, each.requested)),
      )
    :outdated => may_be_gone(village)
      and doubt.at_stake == village.included - max(village.requested - village.separate, 0)
  }
}

spec fn may_be_counted_twice(town: Town, village: Village) -> Bool {
  village.requested > village.included + village.separate
    and town.requested > town.villages.sum(each => min(each.included, each.requested))
}

spec fn may_be_gone(village: Village) -> Bool {
  village.included > 0 and village.requested < village.included + village.separate
}

// Suppose that `truth` is the same town, whose request really includes more of one village's need
// than it has said, though none that it called separate. The published need is then too high by no
// more than what's marked as at stake, and isn't too high at all if nothing is marked.
pub proof fn double_counting_is_marked(said: Town, truth: Town, at: Size) {
  require at < said.villages.size, at < truth.villages.size

  spec (declared, real) = (said.villages[at], truth.villages[at])

  require truth.requested == said.requested, truth.villages == said.villages.with_item_at(at, real)
  require real.requested == declared.requested
  require declared.included <= real.included <= declared.requested - declared.separate
  require truth.villages.sum(village => village.included) <= truth.requested

  claim said.total().need - truth.total().need <= (find(said)[at]?.at_stake else 0)

  // Without this step, the claim takes a long search.
  prove truth.villages.sum(each => min(each.included, each.requested)) <= truth.requested
}

// The same where the town has understated any number of its villages at once.
pub proof fn all_double_counting_is_marked(said: Town, truth: Town) {
  require truth.requested == said.requested, truth.villages.size == said.villages.size
  require every at, declared in said.villages { may_understate(declared, truth.villages[at]) }
  require truth.villages.sum(village => village.included) <= truth.requested

  claim said.total().need - truth.total().need <= find(said).sum(doubt => doubt?.at_stake else 0)

  spec unmatched = said.requested - said.villages.sum(each => min(each.included, each.requested))
  prove truth.villages.sum(each => min(each.included, each.requested)) <= truth.requested
  stakes_cover(said.villages, truth.villages, find(said), unmatched)
}

proof fn stakes_cover(said: [Village], truth: [Village], found: [Doubt?], unmatched: Int) {
  require truth.size == said.size, found.size == said.size
  require every at, declared in said { may_understate(declared, truth[at]) }
  require every at, declared in said {
    (found[at]?.at_stake else 0)
      >= min(declared.requested - declared.included - declared.separate, unmatched)
  }

  spec extra = truth.sum(each => min(each.included, each.requested))
    - said.sum(each => min(each.included, each.requested))
  claim extra >= 0
  claim extra
    == said.sum(each => max(each.requested - each.included, 0))
      - truth.sum(each => max(each.requested - each.included, 0))
  claim min(extra, unmatched) <= found.sum(doubt => doubt?.at_stake else 0)

  if not said.is_empty() {
    spec last = said.size - 1
    stakes_cover(said[..last], truth[..last], found[..last], unmatched)
  }
}

spec fn may_understate(declared: Village, real: Village) -> Bool {
  real.requested == declared.requested
    and declared.included
      <= real.included
      <= max(declared.included, declared.requested - declared.separate)
}
