import ./board { Board }

view Page() {
  <div class="page light">
    <header class="masthead">
      <h1>"Sea Glass Sorting Song"</h1>
      <p>"Place gates between the lanes, and hear a jumbled tune settle into a rising scale."</p>
    </header>
    <main>
      <div class="pool dark"><Board/></div>
    </main>
  </div>
}
