// Helpers that the rules' tests share.
import ./column { Gate, Lane, gate_between }
import ./layout { LaneCount, Layout }

// Builds a layout from a list of lane pairs for each column.
pub fn layout_of(lanes: LaneCount, columns: [List<(Lane, Lane)>]) -> Layout {
  var layout = Layout(lanes)
  for at, pairs in columns {
    layout.insert_column(at)
    for (low, high) in pairs { expect layout.place(at, Gate { low, high }) }
  }

  layout
}

// Builds a layout from generated pairs, which are folded into the lanes that it has.
pub fn any_layout(lanes: LaneCount, pairs: [(Lane, Lane)]) -> Layout {
  var layout = Layout(lanes)
  for (a, b) in pairs {
    if gate_between(a % lanes, b % lanes) is some(gate) { _ = layout.append(gate) }
  }

  layout
}

pub fn four_lane_sorter() -> Layout { layout_of(4, [[(0, 1), (2, 3)], [(0, 2), (1, 3)], [(1, 2)]]) }
