// What a town says about its villages' needs, and the checks on that.
import json { Json }
import sql { Row }
import ./catalog { Amount, Catalog, Line, amount_of }
import ./fields { Code, Portion }
import ./lists

// Of this village's need for a plain item, the town's request includes so much, and leaves so much
// to the village's own request.
pub data Overlap { village_id: Int, item: Text, included: Amount, separate: Amount }
pub Overlap is Json
pub Overlap is Row

const max_overlaps = 10_000

// The item may be a pack.
pub data NewOverlap { village_id: Int, item: Code, included: Portion = 0, separate: Portion = 0 }
pub NewOverlap is Json
pub type NewOverlaps = List<NewOverlap> where it.size <= max_overlaps

// Returns the overlaps with their packs opened. `village_ids` are the villages of the place that
// sent them, so a village can't declare any.
pub fn opened(sent: [NewOverlap], village_ids: Set<Int>, known: Catalog) -> List<Overlap> {
  var by_village = Map<Int, List<NewOverlap>>()
  for at, each in sent {
    lists.check_listed(known, each.item, "overlaps[{at}].item")
    if not village_ids.has(each.village_id) {
      fail fields.invalid("overlaps[{at}].village_id", "isn't a village of this place")
    }

    by_village.get_or_insert(each.village_id, []).push(each)
  }

  if not fields.are_distinct(sent.map(each => (each.village_id, each.item))) {
    fail fields.invalid("overlaps", "has an item twice for one village")
  }

  var overlaps = List<Overlap>()
  for village_id, group in by_village {
    included = known.count(group.map(each => Line { item: each.item, quantity: each.included }))
    separate = known.count(group.map(each => Line { item: each.item, quantity: each.separate }))
    lists.check_size(included, "overlaps")
    lists.check_size(separate, "overlaps")
    for item, amount in included {
      overlaps.push(Overlap {
        village_id,
        item,
        included: amount,
        separate: amount_of(separate, item),
      })
    }
  }

  overlaps
}

// Each of `changes` replaces what was said about its village and item. Two zeros take that back.
pub fn amended(earlier: [Overlap], changes: [Overlap]) -> List<Overlap> {
  var latest = Map.of(earlier, overlap => ((overlap.village_id, overlap.item), overlap))
  for change in changes { latest[(change.village_id, change.item)] = change }
  latest.values().filter(overlap => overlap.included > 0 or overlap.separate > 0)
}

// A town can't include more of an item than it asks for, or removing the overlaps would remove a
// need that nobody else has counted.
pub fn check_fit(overlaps: [Overlap], lines: [Line], known: Catalog) {
  if overlaps.size > max_overlaps {
    fail fields.invalid("overlaps", "comes to more than {max_overlaps} once its packs are opened")
  }

  requested = known.count(lines)
  included = known.count(overlaps.map(each => Line { item: each.item, quantity: each.included }))
  for item, amount in included {
    asked = amount_of(requested, item)
    if amount > asked {
      fail fields.invalid("overlaps.{item}", "includes {amount}, but the request is for {asked}")
    }
  }
}
