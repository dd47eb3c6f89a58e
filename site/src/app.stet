import icons { Icon }
import widgets/toasts
import widgets/tooltips
import ./board { Board }
import ./guide { Guide }
import ./keys
import ./outcome { Outcome }
import ./pegs
import ./recording
import ./sharing
import ./sound/speaker { BrowserSpeaker, Speaker }
import ./staff { StaffLegend }
import ./toolbar { Toolbar }
import ./transport { Transport }
import ./verdict_panel { VerdictPanel }

with Speaker = BrowserSpeaker {}

view Page() {
  <div class="page light" on.keydown={keys.press(event)}>
    <header class="masthead">
      <hgroup>
        <h1>"Sea Glass Sorting Song"</h1>
        <p>"Place gates between the lanes, and hear a jumbled tune settle into a rising scale."</p>
      </hgroup>
      <div class="extras">
        <button class="ghost" on.click={sharing.copy_link()}><Icon name={icons.link}/>"Copy link"</button>
        <button class="ghost" aria-busy={recording.save.running} on.click={recording.save()}><Icon name={icons.download}/>"Save the sound"</button>
      </div>
    </header>
    <main>
      <div class="controls">
        <Transport/>
        <Toolbar/>
      </div>
      <Pool/>
      <VerdictPanel/>
      <Guide/>
    </main>
    <tooltips.Tooltips/>
    <toasts.ToastList/>
  </div>
}

view Pool() {
  <div class="pool dark">
    <Outcome/>
    <Board/>
    <footer>
      <p class="hint" class.refused={pegs.refusal is not none} role="status">{pegs.hint}</p>
      <StaffLegend/>
    </footer>
  </div>
}
