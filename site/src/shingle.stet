// The picture of a verdict, which has a grain for each two-color tune, in rows from the top left.
import ./rules/layout { LaneCount }

pub data Shingle { across: Int, down: Int }

pub fn Shingle.of(lanes: LaneCount) -> Shingle {
  Shingle { across: 2.pow(lanes - lanes / 2), down: 2.pow(lanes / 2) }
}

pub fn Shingle.x(self, number: Int) -> F64 { F64(number % @across) + 0.5 }

pub fn Shingle.y(self, number: Int) -> F64 { F64(number / @across) + 0.5 }

// An SVG path with a point at each of these grains, for a stroke's caps to draw.
pub fn Shingle.points(self, numbers: [Int]) -> Text {
  numbers.map(number => "M{@x(number)} {@y(number)}h0").join("")
}

// Grains can be too small to hit, so a press goes to the nearest of those that are on offer.
pub fn Shingle.nearest(self, numbers: [Int], x: F64, y: F64) -> Int? {
  numbers.min_by(number => (@x(number) - x).hypot(@y(number) - y))
}
