// Whether a layout sorts every possible tune.
import ./layout { Layout, rises, through_columns }
import ./two_color { numbered }

// `defeats` has the numbers of the two-color tunes that come out unsorted.
pub data Verdict { tried: Int, defeats: List<Int> }

pub fn Verdict.sorts_everything(self) -> Bool { @defeats.is_empty() }

pub fn judge(layout: Layout) -> Verdict {
  // Every two-color tune is tried, and each one that comes out unsorted is listed once.
  claim result.tried == 2.power(layout.lanes)
  claim result.defeats == range_list(0, result.tried).filter(number => is_defeat(layout, number))
  claim every number in 0..result.tried { result.defeats.has(number) == is_defeat(layout, number) }

  // Any counterexample really comes out unsorted.
  claim every number in result.defeats { is_defeat(layout, number) }

  // A layout that passes never leaves a tune unsorted, whatever its colors.
  claim if result.sorts_everything() {
    every tune: List<Int> {
      if tune.size == layout.lanes { rises(through_columns(tune, layout.columns)) }
    }
  }

  // And a layout is only said to fail if some tune really defeats it.
  claim result.sorts_everything() or any number in 0..result.tried { is_defeat(layout, number) }

  tried = two_color.count(layout.lanes)
  var defeats = List<Int>()
  for number in 0..tried {
    if not layout.sorts(two_color.tune(layout.lanes, number)) { defeats.push(number) }
  }

  prove if defeats.is_empty() {
    every tune: List<Int> {
      if tune.size == layout.lanes { rises(through_columns(tune, layout.columns)) }
    }
  } by {
    prove two_color.sorts_two_colors(layout.columns, layout.lanes)
    prove every tune: List<Int> {
      if tune.size == layout.lanes { rises(through_columns(tune, layout.columns)) }
    } by {
      two_color.two_colors_suffice(layout.columns, tune)
    }
  }

  Verdict { tried, defeats }
}

pub spec fn is_defeat(layout: Layout, number: Int) -> Bool {
  not rises(through_columns(numbered(number, layout.lanes, layout.lanes), layout.columns))
}
