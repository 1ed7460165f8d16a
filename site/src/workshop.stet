// The controls that change the whole coaster's voice.
import icons { Icon }
import ./dial { Dial }
import ./park
import ./rules/timber { Wood }
import ./rules/trestle { read_seed }

pub view Workshop() {
  <section aria-label="Workshop">
    <header><h2>"Change its voice"</h2></header>
    <Dial
      label="All bolts"
      unit="tight"
      percent={park.coaster.tightness}
      on.turn={park.tighten_all(value)}
    />
    <small>"Loose joints chatter. Tight ones hold, then crack."</small>
    <Dial label="Soak" unit="wet" percent={park.coaster.lumber.wetness} on.turn={park.soak(value)}/>
    <small>"Wet wood swells, and rings lower and duller."</small>
    <Dial label="Wind" unit="gale" percent={park.coaster.wind} on.turn={park.blow(value)}/>
    <small>"Sit back, and let the gusts do the leaning."</small>
    <div class="choice">
      "Timber"
      <div class="segmented" role="group" aria-label="Timber">
        for wood in Wood.all {
          <button aria-pressed={wood == park.coaster.lumber.wood} on.click={park.use_wood(wood)}>
            {wood.label}
          </button>
        }
      </div>
    </div>
    <SeedForm/>
  </section>
}

view SeedForm() {
  var draft = "{park.seed}"
  live typed = read_seed(@draft)

  task follow_seed {
    restart on park.seed

    @draft = "{park.seed}"
  }

  fn build() {
    if @typed is some(seed) { park.build(seed) }
  }

  <form class="seed" on.submit={build()}>
    <label for="seed">"Seed"</label>
    <input
      id="seed"
      inputmode="numeric"
      aria-invalid={@typed is none}
      value={edit @draft}
      on.change={build()}
    />
    <button type="button" on.click={park.build_another()}>
      <Icon name={icons.dices}/>"Build another"
    </button>
    if @typed is none {
      <small role="alert">"Use a whole number from 1 to 999999."</small>
    }
  </form>
}
