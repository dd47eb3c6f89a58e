// What the page found when it tried every two-color tune.
import icons { Icon }
import ./news
import ./player
import ./pressing
import ./rules/advice
import ./rules/measure { Measure }
import ./shingle { Shingle }
import ./studio

live sorts_everything = studio.verdict.sorts_everything()

fn explanation() -> Text {
  tried = studio.verdict.tried.with_commas()
  match studio.verdict.defeats.size {
    0 => "All {tried} tunes of green and white come out rising, and so every other tune must too."
    1 => "1 of the {tried} tunes of green and white comes out unsorted."
    count => "{count.with_commas()} of the {tried} tunes of green and white come out unsorted."
  }
}

fn remark(measure: Measure) -> Text {
  extra = measure.excess(studio.layout)
  if extra == 0 {
    return "No layout for {studio.lanes} pieces can do it with fewer {measure.name}."
  }

  "It can be done with {measure.amount(extra)} fewer."
}

fn add_suggested_gate() {
  pressing.cancel()
  placement = advice.suggest(studio.layout) else {
    news.tell_refusal(:board_full)
    return
  }

  var layout = copy studio.layout
  if not layout.place(placement.column, placement.gate) { panic("a suggested gate has room") }
  studio.set_layout(layout)
  player.ring(:click(placement.gate.low))
  news.tell_suggestion(placement)
}

pub view VerdictPanel() {
  <aside
    class="verdict"
    class.sorts-everything={@sorts_everything}
    aria-label="Verdict"
    tabindex="-1"
  >
    <p class="eyebrow">"Your layout"</p>
    <div class="finding" role="status">
      <h2>
        <Icon name={if @sorts_everything { icons.sparkles } else { icons.waves }}/>
        if @sorts_everything { "It sorts every tune" } else { "The sea can defeat it" }
      </h2>
      <p>{explanation()}</p>
    </div>
    <Tally/>
    if @sorts_everything { <Remarks/> }
    <Grains/>
    if not @sorts_everything { <Remedies/> }
    if not studio.idle_gates.is_empty() {
      <p class="idle-note">
        "Dashed gates never swap anything. You have {studio.idle_gates.size}."
      </p>
    }
  </aside>
}

view Remarks() {
  <div class="remarks">
    for measure in Measure.all { <p class="remark">{remark(measure)}</p> }
    if Measure.all.any(measure => measure.excess(studio.layout) > 0) {
      <p class="caveat">"Can you find a way? Each goal may need a layout of its own."</p>
    }
  </div>
}

view Remedies() {
  live has_another = studio.challenge is not none and studio.verdict.defeats.size > 1

  <div class="remedies">
    <button class="defeat" on.click={player.play_next_challenge()}>
      <Icon name={icons.play}/>
      if @has_another { "Play another that defeats it" } else { "Play a tune that defeats it" }
    </button>
    <button on.click={add_suggested_gate()}>
      <Icon name={icons.lightbulb}/>"Add a gate for me"
    </button>
  </div>
}

view Grains() {
  live shingle = Shingle.of(studio.lanes)

  fn play_nearest(event: PointerEvent) {
    scale = F64(@shingle.across) / event.width
    number = @shingle.nearest(studio.verdict.defeats, event.x * scale, event.y * scale) else return
    player.play_challenge(number)
  }

  // The button below does the same for the keyboard.
  <figure>
    <svg
      viewBox="0 0 {@shingle.across} {@shingle.down}"
      style.--across={@shingle.across}
      role="presentation"
      on.click={play_nearest(event)}
    >
      <pattern id="sorted-grain" width="1" height="1" patternUnits="userSpaceOnUse">
        <circle class="sorted" cx="0.5" cy="0.5" r="0.34"/>
      </pattern>
      <rect width="100%" height="100%" fill="url(#sorted-grain)"/>
      <path class="defeats" d={@shingle.points(studio.verdict.defeats)}/>
      if studio.challenge is some(number) {
        <circle
          class="chosen"
          cx={@shingle.x(number)}
          cy={@shingle.y(number)}
          r={0.62 + F64(@shingle.across) / 50.0}
        />
      }
    </svg>
    <figcaption>
      "Each grain is one tune." if not @sorts_everything { " Pick a red one." }
    </figcaption>
  </figure>
}

view Tally() {
  <dl class="tally">
    for measure in Measure.all {
      <div><dt>{measure.title}</dt><dd>"{measure.count(studio.layout)}"</dd></div>
      <div><dt>"Fewest that can sort"</dt><dd>"{measure.goal(studio.lanes)}"</dd></div>
    }
  </dl>
}
