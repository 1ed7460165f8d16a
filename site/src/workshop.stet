// The controls that change the whole coaster's voice.
import ./dial { Dial }
import ./park
import ./rules/timber { Wood }

pub view Workshop() {
  <section aria-label="Workshop">
    <header><h2>"Change its voice"</h2></header>
    <Dial
      label="All bolts"
      unit="tight"
      percent={park.tightness}
      on.turn={park.tighten_all(value)}
    />
    <small>"Loose joints chatter. Tight ones hold, then crack."</small>
    <Dial label="Soak" unit="wet" percent={park.coaster.lumber.wetness} on.turn={park.soak(value)}/>
    <small>"Wet wood swells, and rings lower and duller."</small>
    <Dial label="Wind" unit="gale" percent={park.coaster.wind} on.turn={park.blow(value)}/>
    <small>"Sit back, and let the gusts do the leaning."</small>
    <div class="choice">
      "Timber"
      <div class="segmented" role="group" aria-label="Timber">
        for wood in Wood.all {
          <button aria-pressed={wood == park.coaster.lumber.wood} on.click={park.use_wood(wood)}>
            {wood.label}
          </button>
        }
      </div>
    </div>
  </section>
}
