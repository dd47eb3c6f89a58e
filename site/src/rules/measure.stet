// The two ways in which a layout can be small. Each has a goal of its own.
import ./layout { LaneCount, Layout }
import ./patterns { fewest_columns, fewest_gates }

pub table Measure | title: Str | unit: Str {
  gates           | "Gates"    | "gate"
  columns         | "Columns"  | "column"
}

// An empty column counts too.
pub fn Measure.count(self, layout: Layout) -> Int {
  match self {
    :gates => layout.gate_count()
    :columns => layout.columns.size
  }
}

pub fn Measure.goal(self, lanes: LaneCount) -> Int {
  match self {
    :gates => fewest_gates(lanes)
    :columns => fewest_columns(lanes)
  }
}

// How many more a layout has than the fewest that can sort.
pub fn Measure.excess(self, layout: Layout) -> Int { @count(layout) - @goal(layout.lanes) }

pub fn Measure.amount(self, count: Int) -> Text { count.with_noun(@unit, @name) }

// As in "19 gates in 6 columns".
pub fn size_of(layout: Layout) -> Text {
  Measure.all.map(measure => measure.amount(measure.count(layout))).join(" in ")
}
