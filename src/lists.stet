// The checks on a list that an officer sends.
import json { Json }
import ./catalog { Amount, Catalog, Counts, Line }
import ./fields { Code, Quantity, max_quantity }

pub data NewLine { item: Code, quantity: Quantity }
pub NewLine is Json
pub type NewLines = List<NewLine> where it.size <= 200

pub fn checked_lines(sent: [NewLine], known: Catalog) -> List<Line> {
  for at, line in sent { check_listed(known, line.item, "lines[{at}].item") }
  if not fields.are_distinct(sent.map(line => line.item)) {
    fail fields.invalid("lines", "has an item twice")
  }

  lines = sent.map(line => Line { item: line.item, quantity: line.quantity })
  check_size(known.count(lines), "lines")
  lines
}

pub fn check_listed(known: Catalog, code: Str, field: Str) {
  if not known.contents.has(code) { fail fields.invalid(field, "isn't in the catalog") }
}

pub fn check_size(counts: Counts, field: Str) {
  for _, amount in counts { check_amount(amount, field) }
}

// The limit on a quantity holds once the packs are opened too, so that totals stay exact.
pub fn check_amount(amount: Amount, field: Str) {
  if amount > max_quantity {
    fail fields.invalid(field, "comes to more than {max_quantity} of one item")
  }
}
