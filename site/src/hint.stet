// The line under the board, which says what has just happened or what to do next.
import ./drawing { gate_name, lane_name }
import ./news { Mirrored, Refusal }
import ./pegs
import ./pressing

live is_warning = news.refusal is not none or news.mirrored?.twin is some(:blocked(_, _))

pub view Hint() {
  <p class="hint" class.refused={@is_warning} role="status">{sentence_to_show()}</p>
}

fn sentence_to_show() -> Text {
  if news.refusal is some(refusal) { return describe_refusal(refusal) }
  if pressing.stretch is not none { return "Let go on a free peg in this column." }
  if pegs.picked is some(peg) {
    return "Now pick another peg in column {peg.column + 1}, to join it to lane {lane_name(peg.lane)}."
  }

  if news.mirrored is some(last) and describe_twin(last) is some(sentence) { return sentence }
  if news.suggested is some(added) {
    (low, high) = (lane_name(added.gate.low), lane_name(added.gate.high))
    return "Added a gate between lanes {low} and {high}, in column {added.column + 1}."
  }

  "Pick two pegs in one column, or drag between them, to place a gate. "
    + "Pick a gate’s end to remove it."
}

fn describe_refusal(refusal: Refusal) -> Text {
  match refusal {
    :lane_taken(lane) =>
      "Lane {lane_name(lane)} already has a gate in this column, and may only use one."
    :board_full => "The board is full, and no free peg would help. Remove a column to make room."
  }
}

fn describe_twin(last: Mirrored) -> Text? {
  place = "column {last.column + 1}"
  match last.twin {
    :untouched => none
    :placed(twin) => "Also placed its twin, {gate_name(twin)}, in {place}."
    :removed(twin) => "Also removed its twin, {gate_name(twin)}, from {place}."
    :blocked(twin, taken) => "Placed without its twin, {gate_name(twin)}, since lane {lane_name(taken)} already has a gate in {place}."
  }
}
