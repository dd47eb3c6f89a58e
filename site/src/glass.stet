// A piece of sea glass. Its color and its number both show its pitch.

// From 0 for the deepest green to 1 for white.
pub fn paleness(piece: Int, lanes: Int) -> F64 { F64(piece - 1) / F64(lanes - 1) }

pub view Glass(piece: Int, lanes: Int, is_ringing: Bool = false, ...span) {
  live pale = paleness(piece, lanes)

  <span
    class="glass tinted shape-{piece % 6}"
    class.ringing={is_ringing}
    class.deep={@pale < 0.25}
    style.--pale={@pale}
    ...
  >
    "{piece}"
  </span>
}
