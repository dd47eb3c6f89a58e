// Packing closes the gaps in a layout, without changing what it does to any tune.
import ./layout { Layout }

// Takes the gates from left to right, and puts each just after the last that uses one of its lanes.
pub fn pack(layout: Layout) -> Layout {
  var packed = Layout(layout.lanes)
  for column in layout.columns {
    for gate in column.gates {
      if not packed.append(gate) { panic("a gate never has to move to the right") }
    }
  }

  packed
}
