// The line above the board, which says whose tune is on it and how that ends.
import ./drawing { lane_name }
import ./player
import ./studio

fn ending() -> Text {
  bar = studio.bars[studio.bars.size - 1]
  for lane in 1..bar.size {
    if bar[lane - 1] > bar[lane] {
      return "ends unsorted: lane {lane_name(lane - 1)} rings higher than lane {lane_name(lane)}."
    }
  }

  "ends as a rising scale."
}

fn adopt() {
  studio.adopt_challenge()
  player.play_own_tune()
}

pub view Outcome() {
  <header class="outcome" class.challenged={studio.challenge is not none} tabindex="-1">
    <p role="status">
      if studio.challenge is none {
        "Your tune {ending()}"
      } else {
        "The sea answers with a tune that {ending()}"
      }
    </p>
    if studio.challenge is not none {
      <button class="small ghost" on.click={adopt()}>"Try it in full color"</button>
      <button class="small ghost" on.click={studio.set_challenge(none)}>"Back to my tune"</button>
    }
  </header>
}
