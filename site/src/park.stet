// The coaster that's on the page, and everything that can be done to it.
import ./rules/bolt
import ./rules/coaster { Coaster, Lean }
import ./rules/lamps { Lamps }
import ./rules/timber { Percent, Wood }
import ./rules/vector { Vector }
import ./speaker

pub var coaster = Coaster(1927)
pub var lamps = Lamps(@coaster.joints.size)

// The joint that was last taken hold of.
pub var chosen: Size = @coaster.trestle.showpiece()

// How tight the bolts were when they were last all turned together.
pub var tightness: Percent = bolt.usual_tightness

pub live is_riding = @coaster.train.drive is :riding(_)

task run {
  var last_frame = await Window.next_frame()
  loop {
    now = await Window.next_frame()

    // A hidden tab gets no frames, so a long gap counts as a short one.
    advance((now.floor() - last_frame.floor()).to_int_clamped(0, 50))
    last_frame = now
  }
}

fn advance(milliseconds: Size) {
  slips = @coaster.advance(milliseconds)
  speaker.play(slips)
  @lamps.advance(slips, @coaster.seconds() - speaker.lag())
}

pub fn toggle_ride() {
  if @is_riding { @coaster.train.brake() } else { @coaster.train.dispatch() }
}

pub fn tow(to: F64) { @coaster.train.tow(to) }

pub fn choose(joint: Size) {
  stop_leaning()
  @chosen = joint
}

pub fn lean(reach: Vector) { @coaster.lean = Lean { node: @chosen, reach } }
pub fn stop_leaning() { @coaster.lean = none }

pub fn tighten_chosen(percent: Percent) { @coaster.tighten(@chosen, percent) }

pub fn tighten_all(percent: Percent) {
  @tightness = percent
  @coaster.tighten_all(percent)
}

pub fn soak(wetness: Percent) { @coaster.lumber.wetness = wetness }
pub fn blow(strength: Percent) { @coaster.wind = strength }
pub fn use_wood(wood: Wood) { @coaster.lumber.wood = wood }
