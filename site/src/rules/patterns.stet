// Well-known layouts that sort every tune, for any number of lanes.
import ./column { Gate }
import ./layout { LaneCount, Layout }
import ./song_text

pub table Pattern | title: Str         | note: Str {
  slow_tide       | "Slow tide"        | "Bubble sort"
  ripples         | "Ripples"          | "Neighbors take turns"
  currents        | "Meeting currents" | "Batcher’s merge"
  smooth          | "Worn smooth"      | "The fewest gates possible"
}

pub fn Pattern.layout(self, lanes: LaneCount) -> Layout {
  match self {
    :slow_tide => bubble_sort(lanes)
    :ripples => odd_even_sort(lanes)
    :currents => merge_exchange(lanes)
    :smooth => smallest(lanes)
  }
}

// No layout with fewer gates sorts every tune. The last of these were settled by Harder in 2020.
pub fn fewest_gates(lanes: LaneCount) -> Int { [1, 3, 5, 9, 12, 16, 19, 25, 29, 35, 39][lanes - 2] }

// Nor does any with fewer columns. The last of these were settled by Bundala and Závodný in 2014.
pub fn fewest_columns(lanes: LaneCount) -> Int { [1, 3, 3, 5, 5, 6, 6, 7, 7, 8, 8][lanes - 2] }

fn bubble_sort(lanes: LaneCount) -> Layout {
  var layout = Layout(lanes)
  for top in reverse 1..lanes {
    for low in 0..top { join(edit layout, low, low + 1) }
  }

  layout
}

fn odd_even_sort(lanes: LaneCount) -> Layout {
  var layout = Layout(lanes)
  for round in 0..lanes {
    for low in round % 2..lanes - 1 by 2 { join(edit layout, low, low + 1) }
  }

  layout
}

// This is Batcher's sort, as Knuth gives it in Algorithm 5.2.2M.
fn merge_exchange(lanes: LaneCount) -> Layout {
  strides = [8, 4, 2, 1].filter(stride => stride < lanes)
  var layout = Layout(lanes)
  for stride in strides {
    for low in 0..lanes - stride {
      if (low & stride) == 0 { join(edit layout, low, low + stride) }
    }

    for wider in strides.filter(other => other > stride) {
      reach = wider - stride
      for low in 0..lanes - reach {
        if (low & stride) != 0 { join(edit layout, low, low + reach) }
      }
    }
  }

  layout
}

// The smallest layouts were found by search, and follow no pattern. Those for the other numbers of
// lanes are these without their top lanes.
table smallest_song(lanes: LaneCount) -> Str {
  2..=8 => "abcdefgh.acbdegfh.aebfcgdh.abcdefgh.cedf.bedg.bcdefg"
  9     => "abcdefghi.adbhcfei.ahcedifg.acbdefhi.bedgfh.abcedfgi.cdefgh.bcdefg"
  10    => "abcdefghij.aibjchdfeg.acbefihj.adcefhgj.abdgij.bfcdeigh.bcdfeghi.cdefgh.defg"
  else  => "abcdefghijkl.aibhcgdlekfj.abcfdegjhikl.acbgfkjl.adbcegfhiljk.bedfgihk.bdcfgjik.cdefghij.egfh.defghi"
}

fn smallest(lanes: LaneCount) -> Layout {
  song = song_text.read(smallest_song(lanes)) else panic("the table holds valid songs")
  song.layout.with_lanes(lanes)
}

fn join(edit layout: Layout, low: Int, high: Int) {
  if not layout.append(Gate { low, high }) { panic("every pattern fits in a layout") }
}
