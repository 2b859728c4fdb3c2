// What can be asked for and sent, and how a pack is counted by its contents.
import json { Json }
import sql { Row }

// A quantity of one item, in that item's unit.
pub type Amount = Int where it >= 0

// So much of an item or a pack, which is named by its code.
pub data Line { item: Text, quantity: Amount }
pub Line is Json
pub Line is Row

pub data Catalog {
  // For each code, what one of it holds, in plain items. A plain item holds one of itself.
  contents: Map<Text, List<Line>>,
  units: Map<Text, Text> = Map(),
}

pub fn Catalog.is_plain(self, code: Str) -> Bool {
  @contents.get(code) is some(parts) and parts.any(part => part.item == code)
}

// The plain items in one of `code` that `other` has too.
pub fn Catalog.in_common(self, code: Str, other: Str) -> List<Line> {
  @contents[code].filter(part => @contents[other].any(each => each.item == part.item))
}

// How much there is of each plain item.
pub type Counts = Map<Text, Amount>

pub fn amount_of(counts: Counts, item: Str) -> Amount { counts.get(item) else 0 }

pub spec fn quantity_in(lines: [Line], item: Str) -> Int {
  lines.sum(line => if line.item == item { line.quantity } else { 0 })
}

pub spec fn Catalog.per_unit(self, code: Str, item: Str) -> Int {
  if @contents.get(code) is some(parts) { quantity_in(parts, item) } else { 0 }
}

pub spec fn Catalog.holds(self, code: Str, item: Str) -> Bool {
  @contents.get(code) is some(parts) and parts.any(part => part.item == item)
}

// How much of a plain item there is in these lines, loose or in packs.
pub spec fn Catalog.amount_in(self, lines: [Line], item: Str) -> Int {
  lines.sum(line => line.quantity * @per_unit(line.item, item))
}

// Opens every pack, and adds up the plain items. Every line's code has to be in the catalog.
pub fn Catalog.count(self, lines: [Line]) -> Counts {
  claim every item: Text { amount_of(result, item) == @amount_in(lines, item) }

  // It lists each of their contents, even where the amount is 0.
  claim every item: Text {
    result.has(item) == lines.any(line => @holds(line.item, item))
  }

  var counts = Counts()
  for line in lines {
    parts = @contents.get(line.item) else panic("a line's code is in the catalog")
    add_parts(edit counts, parts, line.quantity)
  }

  counts
}

fn add_parts(edit counts: Counts, parts: [Line], units: Amount) {
  claim every item: Text {
    amount_of(counts, item) == amount_of(old counts, item) + units * quantity_in(parts, item)
  }

  claim every item: Text {
    counts.has(item) == ((old counts).has(item) or parts.any(part => part.item == item))
  }

  for part in parts {
    counts[part.item] = amount_of(counts, part.item) + units * part.quantity
  }
}

pub fn add_all(edit counts: Counts, more: Counts) {
  claim every item: Text {
    amount_of(counts, item) == amount_of(old counts, item) + amount_of(more, item)
      and counts.has(item) == ((old counts).has(item) or more.has(item))
  }

  for item, amount in more { counts[item] = amount_of(counts, item) + amount }
}

// There has to be enough of each. An item stays listed when none of it is left.
pub fn take_all(edit counts: Counts, gone: Counts) {
  claim every item: Text {
    amount_of(counts, item) == amount_of(old counts, item) - amount_of(gone, item)
      and counts.has(item) == ((old counts).has(item) or gone.has(item))
  }

  for item, amount in gone {
    counts[item] =
      Amount.of(amount_of(counts, item) - amount) else panic("no more is taken than there is")
  }
}
