// What a town says about its villages' needs, and the checks on that.
import error
import json { Json }
import sql { Row }
import ./catalog { Amount, Catalog, Counts, Line, amount_of }
import ./fields { Code, Portion }
import ./lists

// Of this village's need for a plain item, the town's request includes so much, and leaves so much
// to the village's own request.
pub data Overlap { village_id: Int, item: Text, included: Amount, separate: Amount }
pub Overlap is Json
pub Overlap is Row

const max_overlaps = 50_000

// A review may take back all of them, and declare as many others.
const max_changes = 2 * max_overlaps

fn too_many() -> error.Error {
  fields.invalid("overlaps", "comes to more than {max_overlaps} once its packs are opened")
}

// The item may be a pack, and a part that's left out is none.
pub data NewOverlap { village_id: Int, item: Code, included: Portion?, separate: Portion? }
pub NewOverlap is Json { null_is_none = false }
pub type NewOverlaps = List<NewOverlap> where it.size <= max_changes

// Returns the overlaps that are in force after a review.
pub fn reviewed(
  earlier: [Overlap],
  sent: [NewOverlap],
  village_ids: Set<Int>,
  known: Catalog,
) -> List<Overlap> {
  // It changes just the figures that it gives, and drops an overlap that's then two zeros.
  claim if succeeds {
    every overlap: Overlap {
      spec (village_id, item) = (overlap.village_id, overlap.item)
      spec about = sent.filter(each => each.village_id == village_id)
      result.has(overlap)
        == (comes_to(overlap, about, item, known, said_about(earlier, village_id, item))
          and overlap.included + overlap.separate > 0)
    }
  }

  if sent.find_where(each => each.included is none and each.separate is none) is some(at) {
    fail fields.invalid("overlaps[{at}]", "gives neither included nor separate")
  }

  amended(earlier, opened(sent, village_ids, known, by_key(earlier)))
}

// Returns the overlaps with their packs opened. `village_ids` are the villages of the place that
// sent them, so a village can't declare any. A review passes the overlaps that it changes as
// `earlier`. A part that it leaves out is then as it was there, and zeros that take none of those
// back are left out.
pub fn opened(
  sent: [NewOverlap],
  village_ids: Set<Int>,
  known: Catalog,
  earlier: Declared? = none,
) -> List<Overlap> {
  claim if succeeds {
    every village_id: Int, item: Text {
      is_opened(
        said_about(result, village_id, item),
        sent.filter(each => each.village_id == village_id),
        item,
        known,
        said_before(earlier, village_id, item),
      )
    }
  }

  check_names(sent, village_ids, known)
  groups = sent.group_by(each => each.village_id)
  var overlaps = List<Overlap>()
  for village_id, group in groups {
    invariant every id: Int, item: Text {
      if groups.has(id) and not _rest.has(id) {
        is_opened(
          said_about(overlaps, id, item),
          groups[id],
          item,
          known,
          said_before(earlier, id, item),
        )
      } else {
        said_about(overlaps, id, item) is none
      }
    }

    more = opened_for(village_id, group, known, earlier)
    prove every id: Int, item: Text {
      said_about(overlaps + more, id, item)
        == (said_about(more, id, item) else said_about(overlaps, id, item))
    } by {
      later_replaces_earlier(overlaps, more, id, item)
    }

    overlaps.append(more)

    // Packs could open to millions, so this doesn't wait for `check_fit`.
    if overlaps.size > max_changes { fail too_many() }
  }

  overlaps
}

// Whether that's what these entries say of a plain item, counting each pack by its contents. A part
// that none of them gives is as it was before, or else 0.
spec fn comes_to(
  said: Overlap?,
  sent: [NewOverlap],
  item: Str,
  known: Catalog,
  before: Overlap?,
) -> Bool {
  included = if sent.any(each => each.included is not none and known.holds(each.item, item)) {
    sent.sum(each => (each.included else 0) * known.per_unit(each.item, item))
  } else {
    before?.included else 0
  }

  separate = if sent.any(each => each.separate is not none and known.holds(each.item, item)) {
    sent.sum(each => (each.separate else 0) * known.per_unit(each.item, item))
  } else {
    before?.separate else 0
  }

  (said?.included else 0) == included and (said?.separate else 0) == separate
}

// Whatever was said before is replaced just if it's named, even by zeros.
spec fn is_opened(
  said: Overlap?,
  sent: [NewOverlap],
  item: Str,
  known: Catalog,
  before: Overlap?,
) -> Bool {
  if not sent.any(each => known.holds(each.item, item)) { return said is none }
  comes_to(said, sent, item, known, before) and (before is none or said is not none)
}

spec fn said_before(earlier: Declared?, village_id: Int, item: Text) -> Overlap? {
  if earlier is some(declared) { declared.get((village_id, item)) } else { none }
}

fn check_names(sent: [NewOverlap], village_ids: Set<Int>, known: Catalog) {
  for at, each in sent {
    lists.check_listed(known, each.item, "overlaps[{at}].item")
    if not village_ids.has(each.village_id) {
      fail fields.invalid("overlaps[{at}].village_id", "isn't a village of this place")
    }
  }

  if not fields.are_distinct(sent.map(each => (each.village_id, each.item))) {
    fail fields.invalid("overlaps", "has an item twice for one village")
  }
}

fn opened_for(
  village_id: Int,
  sent: [NewOverlap],
  known: Catalog,
  earlier: Declared?,
) -> List<Overlap> {
  claim if succeeds {
    every item: Text {
      is_opened(
        said_about(result, village_id, item),
        sent,
        item,
        known,
        said_before(earlier, village_id, item),
      )
    }
  }

  claim if succeeds {
    every id: Int, item: Text { id == village_id or said_about(result, id, item) is none }
  }

  included =
    count_given(sent.map(each => Given { item: each.item, quantity: each.included }), known)
  separate =
    count_given(sent.map(each => Given { item: each.item, quantity: each.separate }), known)
  lists.check_size(included, "overlaps")
  lists.check_size(separate, "overlaps")
  prove every item: Text {
    included.has(item)
      == sent.any(each => each.included is not none and known.holds(each.item, item))
  }

  prove every item: Text {
    separate.has(item)
      == sent.any(each => each.separate is not none and known.holds(each.item, item))
  }

  prove every item: Text {
    amount_of(included, item)
      == sent.sum(each => (each.included else 0) * known.per_unit(each.item, item))
  }

  prove every item: Text {
    amount_of(separate, item)
      == sent.sum(each => (each.separate else 0) * known.per_unit(each.item, item))
  }

  named = known.count(sent.map(each => Line { item: each.item, quantity: 0 }))
  var overlaps = List<Overlap>()
  for item, _ in named {
    invariant every id: Int, code: Text {
      if id == village_id and named.has(code) and not _rest.has(code) {
        is_opened(said_about(overlaps, id, code), sent, code, known, said_before(earlier, id, code))
      } else {
        said_about(overlaps, id, code) is none
      }
    }

    before = if earlier is some(declared) { declared.get((village_id, item)) } else { none }
    overlap = Overlap {
      village_id,
      item,
      included: included.get(item) else before?.included else 0,
      separate: separate.get(item) else before?.separate else 0,
    }

    if earlier is none or before is not none or overlap.included + overlap.separate > 0 {
      overlaps.push(overlap)
    }
  }

  overlaps
}

// One part of an entry.
data Given { item: Text, quantity: Portion? }

// It lists a plain item just if some quantity of that is given, even 0.
fn count_given(parts: [Given], known: Catalog) -> Counts {
  claim every item: Text {
    result.has(item)
      == parts.any(part => part.quantity is not none and known.holds(part.item, item))
  }

  claim every item: Text {
    amount_of(result, item)
      == parts.sum(part => (part.quantity else 0) * known.per_unit(part.item, item))
  }

  var lines = List<Line>()
  for at, part in parts {
    invariant every item: Text {
      lines.any(line => known.holds(line.item, item))
        == parts[..at].any(each => each.quantity is not none and known.holds(each.item, item))
    }

    invariant every item: Text {
      known.amount_in(lines, item)
        == parts[..at].sum(each => (each.quantity else 0) * known.per_unit(each.item, item))
    }

    lines.push(Line { item: part.item, quantity: part.quantity else continue })
  }

  known.count(lines)
}

// What's said last about this village and item.
pub spec fn said_about(overlaps: [Overlap], village_id: Int, item: Str) -> Overlap? {
  claim if result is some(said) { said.village_id == village_id and said.item == item }

  last = try overlaps.last()
  if last.village_id == village_id and last.item == item { return last }
  said_about(overlaps[..overlaps.size - 1], village_id, item)
}

// Finds an overlap by its village and its item.
pub type Declared = Map<(Int, Text), Overlap>

fn by_key(overlaps: [Overlap]) -> Declared {
  claim every village_id: Int, item: Text {
    result.get((village_id, item)) == said_about(overlaps, village_id, item)
  }

  claim every key, overlap in result { key.0 == overlap.village_id and key.1 == overlap.item }

  var declared = Declared()
  for overlap in overlaps { declared[(overlap.village_id, overlap.item)] = overlap }
  declared
}

// Finds all that's said about one village, and then an item's overlap.
pub fn by_village(overlaps: [Overlap]) -> Map<Int, Map<Text, Overlap>> {
  claim every village_id: Int, item: Text {
    if result.get(village_id) is some(said) {
      said.get(item) == said_about(overlaps, village_id, item)
    } else {
      said_about(overlaps, village_id, item) is none
    }
  }

  var villages = Map<Int, Map<Text, Overlap>>()
  for overlap in overlaps {
    villages.get_or_insert(overlap.village_id, Map())[overlap.item] = overlap
  }

  villages
}

// Each of `changes` replaces what was said about its village and item. Two zeros take that back.
fn amended(earlier: [Overlap], changes: [Overlap]) -> List<Overlap> {
  claim every overlap: Overlap {
    spec (village_id, item) = (overlap.village_id, overlap.item)
    spec said = said_about(changes, village_id, item) else said_about(earlier, village_id, item)
    result.has(overlap) == (said == overlap and overlap.included + overlap.separate > 0)
  }

  latest = by_key(earlier + changes)
  prove every village_id: Int, item: Text {
    said_about(earlier + changes, village_id, item)
      == (said_about(changes, village_id, item) else said_about(earlier, village_id, item))
  }

  prove every overlap: Overlap {
    latest.values().has(overlap) == (latest.get((overlap.village_id, overlap.item)) == overlap)
  }

  latest.values().filter(overlap => overlap.included > 0 or overlap.separate > 0)
}

pub spec fn included_in(overlaps: [Overlap], item: Str) -> Int {
  overlaps.sum(overlap => if overlap.item == item { overlap.included } else { 0 })
}

pub spec fn fit(overlaps: [Overlap], lines: [Line], known: Catalog) -> Bool {
  every item: Text { included_in(overlaps, item) <= known.amount_in(lines, item) }
}

// A town can't include more of an item than it asks for, or removing the overlaps would remove a
// need that nobody else has counted.
pub fn check_fit(overlaps: [Overlap], lines: [Line], known: Catalog) {
  claim succeeds == (overlaps.size <= 50_000 and fit(overlaps, lines, known))

  if overlaps.size > max_overlaps { fail too_many() }

  requested = known.count(lines)
  for item, amount in included_by_item(overlaps) {
    asked = amount_of(requested, item)
    if amount > asked {
      fail fields.invalid("overlaps.{item}", "includes {amount}, but the request is for {asked}")
    }
  }
}

fn included_by_item(overlaps: [Overlap]) -> Counts {
  claim every item: Text { amount_of(result, item) == included_in(overlaps, item) }

  var counts = Counts()
  for overlap in overlaps {
    counts[overlap.item] = amount_of(counts, overlap.item) + overlap.included
  }

  counts
}

proof fn later_replaces_earlier(earlier: [Overlap], later: [Overlap], village_id: Int, item: Str) {
  claim said_about(earlier + later, village_id, item)
    == (said_about(later, village_id, item) else said_about(earlier, village_id, item))
}
