import widgets/tooltips
import ./board { Board }
import ./outcome { Outcome }
import ./pegs
import ./sound/speaker { BrowserSpeaker, Speaker }
import ./staff { StaffLegend }
import ./toolbar { Toolbar }
import ./transport { Transport }
import ./verdict_panel { VerdictPanel }

with Speaker = BrowserSpeaker {}

view Page() {
  <div class="page light" on.keydown.escape={pegs.cancel()}>
    <header class="masthead">
      <h1>"Sea Glass Sorting Song"</h1>
      <p>"Place gates between the lanes, and hear a jumbled tune settle into a rising scale."</p>
    </header>
    <main>
      <div class="controls">
        <Transport/>
        <Toolbar/>
      </div>
      <Pool/>
      <VerdictPanel/>
    </main>
    <tooltips.Tooltips/>
  </div>
}

view Pool() {
  <div class="pool dark">
    <Outcome/>
    <Board/>
    <footer>
      <p class="hint" class.refused={pegs.refusal is not none} role="status">{pegs.hint}</p>
      <StaffLegend/>
    </footer>
  </div>
}
