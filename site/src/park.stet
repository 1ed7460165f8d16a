// The coaster that's on the page, and everything that can be done to it.
import ./rules/coaster { Coaster }
import ./rules/lamps { Lamps }

pub var coaster = Coaster(1927)
pub var lamps = Lamps(@coaster.joints.size)

pub live is_riding = @coaster.train.drive is :riding(_)

task run {
  var last_frame = await Window.next_frame()
  loop {
    now = await Window.next_frame()

    // A hidden tab gets no frames, so a long gap counts as a short one.
    advance((now.floor() - last_frame.floor()).to_int_clamped(0, 50))
    last_frame = now
  }
}

fn advance(milliseconds: Size) {
  slips = @coaster.advance(milliseconds)
  @lamps.advance(slips, @coaster.seconds())
}

pub fn toggle_ride() {
  if @is_riding { @coaster.train.brake() } else { @coaster.train.dispatch() }
}
