import ./park
import ./stage { Stage }

view Page() {
  <main class="dark">
    <header class="marquee">
      <h1>"The Groaning Coaster"</h1>
      <p>"Drag the train, or lean on the timbers. Go slowly for ticks, and faster for a groan."</p>
      <div class="row">
        <button class="primary" on.click={park.toggle_ride()}>
          if park.is_riding { "Pull the brake" } else { "Send the train" }
        </button>
      </div>
    </header>
    <Stage/>
  </main>
}
