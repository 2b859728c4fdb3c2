// Adds up the towns' totals, for a whole disaster.
import format { Flat }
import ./catalog { Catalog }
import ./counting { Balance, Column }
import ./reconcile { Total, TownReport, figure_in }

pub type Sums { by_item: Map<Text, Balance> }

pub spec fn Sums.figure(self, item: Text, column: Column) -> Int {
  if @by_item.get(item) is some(sum) { sum.at(column) } else { 0 }
}

pub fn Sums.new() -> Sums {
  claim every item: Text, column: Column { result.figure(item, column) == 0 }

  Sums { by_item: Map() }
}

pub fn Sums.add(edit self, towns: [TownReport]) {
  // Each town is counted once.
  claim every item: Text, column: Column {
    @figure(item, column)
      == (old self).figure(item, column) + towns.sum(town => figure_in(town.totals, item, column))
  }

  for town in towns { @add_town(town.totals) }
}

fn Sums.add_town(edit self, totals: [Total]) {
  claim every item: Text, column: Column {
    @figure(item, column) == (old self).figure(item, column) + figure_in(totals, item, column)
  }

  for at, total in totals {
    invariant every item: Text, column: Column {
      @figure(item, column)
        == (old self).figure(item, column) + figure_in(totals[..at], item, column)
    }

    edit sum = @by_item.get_or_insert(total.item, Balance.zero())
    sum = sum.plus(total.balance.value)
  }
}

// Returns them in order of code.
pub fn Sums.totals(self, known: Catalog) -> List<Total> {
  claim result.all_distinct(total => total.item)
  claim every item: Text, column: Column {
    figure_in(result, item, column) == @figure(item, column)
  }

  totals = @by_item.map((item, sum) => Total { item, unit: known.units[item], balance: Flat(sum) })
  prove every item: Text, column: Column {
    figure_in(totals, item, column) == @figure(item, column)
  }

  totals.sorted_by(total => total.item[..])
}
