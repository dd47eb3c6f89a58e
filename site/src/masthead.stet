// The title, on a strip of sea whose foam runs onto the sand.
import icons { Icon }
import ./recording
import ./sharing

pub view Masthead() {
  <header class="masthead">
    <div class="sea dark">
      <hgroup>
        <h1>"Sea Glass Sorting Song"</h1>
        <p>"Place gates between the lanes, and hear a jumbled tune settle into a rising scale."</p>
      </hgroup>
      <div class="row">
        <button class="ghost" on.click={sharing.copy_link()}>
          <Icon name={icons.link}/>"Copy link"
        </button>
        <button class="ghost" aria-busy={recording.save.running} on.click={recording.save()}>
          <Icon name={icons.download}/>"Save the sound"
        </button>
      </div>
    </div>
    <Shoreline/>
  </header>
}

view Shoreline() {
  <svg class="shoreline" viewBox="0 0 1200 36" preserveAspectRatio="none" aria-hidden="true">
    <path
      class="wet-sand"
      d="M0 0V27C110 38 190 22 320 27S520 40 660 30 850 20 980 29 1130 35 1200 27V0Z"
    />
    <path
      class="foam"
      d="M0 0V19C90 30 200 12 310 18S500 33 650 22 840 10 970 20 1120 29 1200 18V0Z"
    />
    <path
      class="shallows"
      d="M0 0V14C100 24 190 8 320 14S510 26 640 16 850 6 980 15 1110 22 1200 13V0Z"
    />
    <path class="deep" d="M0 0V6C120 15 210 2 340 7S490 16 620 8 860 0 1000 7 1130 12 1200 5V0Z"/>
  </svg>
}
