// Choosing a tune that defeats a layout, out of those that the verdict found.
import ./layout { Layout, rises, through_columns }
import ./song { is_tune }
import ./two_color { bleached, green, numbered }
import ./verdict { Verdict, is_defeat }

// The first choice is the tune that changes color most often, since it makes the liveliest melody.
// After that they come in turn.
pub fn next(verdict: Verdict, after: Int?) -> Int? {
  claim (result is none) == verdict.defeats.is_empty()
  claim if result is some(number) { verdict.defeats.has(number) }

  last = after else return verdict.defeats.max_by(number => (number ^ (number >> 1)).count_ones())
  if verdict.defeats.first_where(number => number > last) is some(number) { return number }
  verdict.defeats.first()
}

// Bleaching the tune from some piece up gives back the two-color tune that has this number.
pub spec fn is_recoloring(tune: [Int], number: Int) -> Bool {
  any cut: Int {
    bleached(tune, cut, tune.size) == numbered(number, tune.size, tune.size)
  }
}

// Recolors a two-color tune with one of each piece. The deep pieces take the green lanes and the
// pale ones take the white lanes, each in falling order.
pub fn in_full_color(layout: Layout, number: Int) -> List<Int> {
  claim is_tune(result, layout.lanes)
  claim is_recoloring(result, number)
  claim if is_defeat(layout, number) { not rises(through_columns(result, layout.columns)) }
  claim never panics

  plain = two_color.tune(layout.lanes, number)
  greens = plain.count(piece => piece == green)
  var tune = List<Int>(), next_deep = greens, next_pale: Int = layout.lanes
  for lane, piece in plain {
    invariant next_deep == greens - plain[..lane].count(it => it == green)
    invariant next_pale - next_deep == plain.size - lane - 2 * next_deep + greens
    invariant tune.size == lane
      and every done in 0..lane { (tune[done] <= greens) == (plain[done] == green) }
    invariant every used: Int {
      tune.count_of(used)
        == if next_deep < used <= greens or next_pale < used <= layout.lanes { 1 } else { 0 }
    }

    // The lanes that are left have enough deep pieces and enough pale ones.
    prove next_deep == plain[lane..].count(it => it == green)
    prove if piece == green { next_deep > 0 and next_pale >= greens } else { next_pale > greens }
    if piece == green {
      tune.push(next_deep)
      next_deep -= 1
    } else {
      tune.push(next_pale)
      next_pale -= 1
    }
  }

  // Bleaching gives back the two-color tune, and can't put a sorted bar out of order.
  prove bleached(tune, greens + 1, layout.lanes) == numbered(number, layout.lanes, layout.lanes)
  proof two_color.columns_ignore_bleach(layout.columns, tune, greens + 1, layout.lanes)
  tune
}
