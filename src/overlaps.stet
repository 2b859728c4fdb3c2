// What a town says about its villages' needs, and the checks on that. A filing or a revision
// declares all of its overlaps afresh (`filed`), and a review changes some of those in force
// (`reviewed`). Both check the entries' names and open their packs in the same way.
import error
import json { Json }
import sql { Row }
import ./catalog { Amount, Catalog, Counts, Line, amount_of }
import ./fields { Code, Portion }
import ./lists

// Of this village's need for a plain item, so much is included in the town's request, and so much
// is separate from it.
pub data Overlap { village_id: Int, item: Text, included: Amount, separate: Amount }
pub Overlap is Json
pub Overlap is Row

fn Overlap.is_two_zeros(self) -> Bool { @included == 0 and @separate == 0 }

const max_overlaps = 50_000

// A review may take back all of them, and declare as many others.
const max_changes = 2 * max_overlaps

fn too_many() -> error.Error {
  fields.invalid("overlaps", "comes to more than {max_overlaps} once its packs are opened")
}

// The item may be a pack, and a part that's left out is none.
pub data NewOverlap { village_id: Int, item: Code, included: Portion?, separate: Portion? }
pub NewOverlap is Json { null_is_none = false }
pub type NewOverlaps = List<NewOverlap> where it.size <= max_changes

// ## Filings and revisions

// Returns the overlaps that these entries declare. A part that's left out is 0, and an overlap of
// two zeros is kept like any other.
pub fn filed(sent: [NewOverlap], village_ids: Set<Int>, known: Catalog) -> List<Overlap> {
  claim if succeeds {
    every village_id: Int, item: Text {
      spec about = sent.filter(each => each.village_id == village_id)
      is_filed(said_about(result, village_id, item), about, item, known)
    }
  }

  check_names(sent, village_ids, known)
  groups = sent.group_by(each => each.village_id)
  var overlaps = List<Overlap>()
  for village_id, group in groups {
    invariant every id: Int, item: Text {
      if groups.has(id) and not _rest.has(id) {
        is_filed(said_about(overlaps, id, item), groups[id], item, known)
      } else {
        said_about(overlaps, id, item) is none
      }
    }

    more = filed_for(village_id, group, known)
    prove every id: Int, item: Text {
      said_about(overlaps + more, id, item)
        == (said_about(more, id, item) else said_about(overlaps, id, item))
    } by {
      later_replaces_earlier(overlaps, more, id, item)
    }

    overlaps.append(more)
    check_count_so_far(overlaps.size)
  }

  overlaps
}

fn filed_for(village_id: Int, sent: [NewOverlap], known: Catalog) -> List<Overlap> {
  claim if succeeds {
    every id: Int, item: Text {
      spec said = said_about(result, id, item)
      if id == village_id { is_filed(said, sent, item, known) } else { said is none }
    }
  }

  given = opened(sent, known)
  var overlaps = List<Overlap>()
  for item, parts in given {
    invariant every id: Int, code: Text {
      if id == village_id and given.has(code) and not _rest.has(code) {
        is_filed(said_about(overlaps, id, code), sent, code, known)
      } else {
        said_about(overlaps, id, code) is none
      }
    }

    overlaps.push(Overlap {
      village_id,
      item,
      included: parts.included else 0,
      separate: parts.separate else 0,
    })
  }

  overlaps
}

// There's an overlap for a plain item just if some entry names it, loose or in a pack.
spec fn is_filed(said: Overlap?, sent: [NewOverlap], item: Str, known: Catalog) -> Bool {
  (said is not none) == sent.any(each => known.holds(each.item, item))
    and comes_to(said, sent, item, known, before: none)
}

// ## Reviews

// Returns the overlaps that are in force after a review of the `earlier` ones.
pub fn reviewed(
  earlier: [Overlap],
  sent: [NewOverlap],
  village_ids: Set<Int>,
  known: Catalog,
) -> List<Overlap> {
  // It changes just the figures that it gives, and drops an overlap that's then two zeros.
  claim if succeeds {
    every overlap: Overlap {
      spec (village_id, item) = (overlap.village_id, overlap.item)
      spec about = sent.filter(each => each.village_id == village_id)
      result.has(overlap)
        == (comes_to(overlap, about, item, known, said_about(earlier, village_id, item))
          and overlap.included + overlap.separate > 0)
    }
  }

  if sent.find_where(each => each.included is none and each.separate is none) is some(at) {
    fail fields.invalid("overlaps[{at}]", "gives neither included nor separate")
  }

  check_names(sent, village_ids, known)
  groups = sent.group_by(each => each.village_id)
  var declared = by_key(earlier), change_count = 0
  for village_id, group in groups {
    invariant is_keyed(declared)
    invariant every id: Int, item: Text {
      spec before = said_about(earlier, id, item)
      if groups.has(id) and not _rest.has(id) {
        comes_to(declared.get((id, item)), groups[id], item, known, before)
      } else {
        declared.get((id, item)) == before
      }
    }

    change_count += review_village(edit declared, village_id, group, known)
    check_count_so_far(change_count)
  }

  prove every id: Int, item: Text {
    spec about = sent.filter(each => each.village_id == id)
    comes_to(declared.get((id, item)), about, item, known, said_about(earlier, id, item))
  }

  prove every overlap: Overlap {
    declared.values().has(overlap) == (declared.get((overlap.village_id, overlap.item)) == overlap)
  }

  declared.values().filter(overlap => not overlap.is_two_zeros())
}

// Writes the parts that these entries give over those in force. Returns how many overlaps it wrote.
fn review_village(
  edit declared: Declared,
  village_id: Int,
  sent: [NewOverlap],
  known: Catalog,
) -> Int {
  proved require is_keyed(declared)
  claim is_keyed(declared)
  claim if succeeds {
    every id: Int, item: Text {
      spec (before, after) = ((old declared).get((id, item)), declared.get((id, item)))
      if id == village_id { comes_to(after, sent, item, known, before) } else { after == before }
    }
  }

  given = opened(sent, known)
  var count = 0
  for item, parts in given {
    invariant is_keyed(declared)
    invariant every id: Int, code: Text {
      spec (was, now) = ((old declared).get((id, code)), declared.get((id, code)))
      if id == village_id and given.has(code) and not _rest.has(code) {
        comes_to(now, sent, code, known, was)
      } else {
        now == was
      }
    }

    before = declared.get((village_id, item))
    after = Overlap {
      village_id,
      item,
      included: parts.included else before?.included else 0,
      separate: parts.separate else before?.separate else 0,
    }

    // Zeros that take nothing back change nothing, so any number of them may be sent.
    if before is none and after.is_two_zeros() { continue }
    declared[(village_id, item)] = after
    count += 1
  }

  count
}

// ## What both share

// `village_ids` are the villages of the place that sent the entries, so a village can't send any.
fn check_names(sent: [NewOverlap], village_ids: Set<Int>, known: Catalog) {
  for at, each in sent {
    lists.check_listed(known, each.item, "overlaps[{at}].item")
    if not village_ids.has(each.village_id) {
      fail fields.invalid("overlaps[{at}].village_id", "isn't a village of this place")
    }
  }

  if not fields.are_distinct(sent.map(each => (each.village_id, each.item))) {
    fail fields.invalid("overlaps", "has an item twice for one village")
  }
}

// Packs could open to millions of overlaps, so this doesn't wait for `check_fit`.
fn check_count_so_far(count: Int) {
  if count > max_changes { fail too_many() }
}

// What one village's entries add up to for a plain item. A part is none if no entry gives it.
data Parts { included: Amount? = none, separate: Amount? = none }

// Opens the packs in one village's entries. It lists every plain item that they name, even one for
// which they give neither part.
fn opened(sent: [NewOverlap], known: Catalog) -> Map<Text, Parts> {
  claim if succeeds {
    every item: Text { is_opened(result.get(item), sent, item, known) }
  }

  var given = Map<Text, Parts>()
  for at, entry in sent {
    invariant every item: Text { is_opened(given.get(item), sent[..at], item, known) }

    add_entry(edit given, entry, known.contents[entry.item])
  }

  for _, parts in given {
    lists.check_amount(max(parts.included else 0, parts.separate else 0), "overlaps")
  }

  given
}

// `contents` is what one unit of the entry's item or pack holds.
fn add_entry(edit given: Map<Text, Parts>, entry: NewOverlap, contents: [Line]) {
  claim every item: Text {
    is_added((old given).get(item), given.get(item), entry, contents, item)
  }

  for at, content in contents {
    invariant every item: Text {
      is_added((old given).get(item), given.get(item), entry, contents[..at], item)
    }

    edit parts = given.get_or_insert(content.item, Parts {})
    if entry.included is some(units) {
      parts.included = (parts.included else 0) + units * content.quantity
    }

    if entry.separate is some(units) {
      parts.separate = (parts.separate else 0) + units * content.quantity
    }
  }
}

spec fn is_added(
  before: Parts?,
  after: Parts?,
  entry: NewOverlap,
  contents: [Line],
  item: Str,
) -> Bool {
  is_held = contents.any(content => content.item == item)
  per_unit = catalog.quantity_in(contents, item)
  (after is not none) == (before is not none or is_held)
    and (after?.included is not none)
      == (before?.included is not none or (is_held and entry.included is not none))
    and (after?.separate is not none)
      == (before?.separate is not none or (is_held and entry.separate is not none))
    and (after?.included else 0) == (before?.included else 0) + (entry.included else 0) * per_unit
    and (after?.separate else 0) == (before?.separate else 0) + (entry.separate else 0) * per_unit
}

spec fn is_opened(parts: Parts?, sent: [NewOverlap], item: Str, known: Catalog) -> Bool {
  (parts is not none) == sent.any(each => known.holds(each.item, item))
    and (parts?.included is not none)
      == sent.any(each => each.included is not none and known.holds(each.item, item))
    and (parts?.separate is not none)
      == sent.any(each => each.separate is not none and known.holds(each.item, item))
    and (parts?.included else 0)
      == sent.sum(each => (each.included else 0) * known.per_unit(each.item, item))
    and (parts?.separate else 0)
      == sent.sum(each => (each.separate else 0) * known.per_unit(each.item, item))
}

// Whether that's what these entries say of a plain item, counting each pack by its contents. A part
// that none of them gives is as it was before, or else 0.
spec fn comes_to(
  said: Overlap?,
  sent: [NewOverlap],
  item: Str,
  known: Catalog,
  before: Overlap?,
) -> Bool {
  included = if sent.any(each => each.included is not none and known.holds(each.item, item)) {
    sent.sum(each => (each.included else 0) * known.per_unit(each.item, item))
  } else {
    before?.included else 0
  }

  separate = if sent.any(each => each.separate is not none and known.holds(each.item, item)) {
    sent.sum(each => (each.separate else 0) * known.per_unit(each.item, item))
  } else {
    before?.separate else 0
  }

  (said?.included else 0) == included and (said?.separate else 0) == separate
}

// ## Finding an overlap

// What's said last about this village and item.
pub spec fn said_about(overlaps: [Overlap], village_id: Int, item: Str) -> Overlap? {
  claim if result is some(said) { said.village_id == village_id and said.item == item }

  last = try overlaps.last()
  if last.village_id == village_id and last.item == item { return last }
  said_about(overlaps[..overlaps.size - 1], village_id, item)
}

// Finds an overlap by its village and its item.
type Declared = Map<(Int, Text), Overlap>

spec fn is_keyed(declared: Declared) -> Bool {
  every key, overlap in declared { key.0 == overlap.village_id and key.1 == overlap.item }
}

fn by_key(overlaps: [Overlap]) -> Declared {
  claim every village_id: Int, item: Text {
    result.get((village_id, item)) == said_about(overlaps, village_id, item)
  }

  claim is_keyed(result)

  var declared = Declared()
  for overlap in overlaps { declared[(overlap.village_id, overlap.item)] = overlap }
  declared
}

// Finds all that's said about one village, and then an item's overlap.
pub fn by_village(overlaps: [Overlap]) -> Map<Int, Map<Text, Overlap>> {
  claim every village_id: Int, item: Text {
    if result.get(village_id) is some(said) {
      said.get(item) == said_about(overlaps, village_id, item)
    } else {
      said_about(overlaps, village_id, item) is none
    }
  }

  var villages = Map<Int, Map<Text, Overlap>>()
  for overlap in overlaps {
    villages.get_or_insert(overlap.village_id, Map())[overlap.item] = overlap
  }

  villages
}

// ## Whether they fit the town's request

pub spec fn included_in(overlaps: [Overlap], item: Str) -> Int {
  overlaps.sum(overlap => if overlap.item == item { overlap.included } else { 0 })
}

pub spec fn fit(overlaps: [Overlap], lines: [Line], known: Catalog) -> Bool {
  every item: Text { included_in(overlaps, item) <= known.amount_in(lines, item) }
}

// A town can't include more of an item than it asks for, or removing the overlaps would remove a
// need that nobody else has counted.
pub fn check_fit(overlaps: [Overlap], lines: [Line], known: Catalog) {
  claim succeeds == (overlaps.size <= 50_000 and fit(overlaps, lines, known))

  if overlaps.size > max_overlaps { fail too_many() }

  requested = known.count(lines)
  for item, amount in included_by_item(overlaps) {
    asked = amount_of(requested, item)
    if amount > asked {
      fail fields.invalid("overlaps.{item}", "includes {amount}, but the request is for {asked}")
    }
  }
}

fn included_by_item(overlaps: [Overlap]) -> Counts {
  claim every item: Text { amount_of(result, item) == included_in(overlaps, item) }

  var counts = Counts()
  for overlap in overlaps {
    counts[overlap.item] = amount_of(counts, overlap.item) + overlap.included
  }

  counts
}

proof fn later_replaces_earlier(earlier: [Overlap], later: [Overlap], village_id: Int, item: Str) {
  claim said_about(earlier + later, village_id, item)
    == (said_about(later, village_id, item) else said_about(earlier, village_id, item))
}
