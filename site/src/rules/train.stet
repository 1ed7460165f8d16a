// The train: where it is, what moves it, and how its weight falls on the bents.
import math { pi }
import ./track { Track }

pub const weight = 42_000.0

// Its middle stays between these, so that no car runs off the rails.
pub const left_stop = 4.0
pub const right_stop = track.span - 4.0

const gravity = 9.8
const chain_speed = 2.4
const fastest_tow = 18.0
const strongest_tow = 16.0
const braking = 7.0
const rolling_drag = 0.06

// The rails spread its weight this far to either side of its middle.
const reach = 5.0

pub type Drive =
  | braked
  | towed(to: F64)
  // It coasts toward one of the stops, and a chain takes it up any hill that it can't climb.
  | riding(to: F64)

pub type Train {
  pub readonly x: F64 = left_stop,
  // In meters a second along the rails, where a negative speed is to the left.
  pub readonly speed: F64 = 0.0,
  pub readonly drive: Drive = :braked,
}
  claim left_stop <= @x <= right_stop

pub fn Train.new() -> Train { Train {} }

pub fn Train.brake(edit self) { @drive = :braked }
pub fn Train.tow(edit self, to: F64) { @drive = :towed(between_stops(to)) }

// Sends it to whichever stop is further away.
pub fn Train.dispatch(edit self) {
  @drive = :riding(if @x < track.span / 2.0 { right_stop } else { left_stop })
}

pub fn Train.step(edit self, rails: Track, seconds: F64) {
  direction = rails.direction(@x)
  @speed = match @drive {
    :braked => toward(@speed, 0.0, braking * seconds)
    :towed(to) => toward(@speed, arriving_speed(to - @x), strongest_tow * seconds)
    :riding(to) => {
      coasting = @speed - (gravity * direction.y + rolling_drag * @speed) * seconds
      heading = (to - @x).sign()
      heading * min(max(coasting * heading, chain_speed), arriving_speed(to - @x).abs())
    }
  }

  reached = @x + @speed * direction.x * seconds
  @x = between_stops(reached)
  if @x != reached { @speed = 0.0 }
  if @drive is :riding(to) and (to - @x).abs() < 0.05 { @drive = :braked }
}

// The speed from which it can still come gently to rest in this distance.
fn arriving_speed(distance: F64) -> F64 {
  meters = distance.abs()
  min(min(3.0 * meters, (2.0 * braking * meters).sqrt()), fastest_tow).copysign(distance)
}

fn toward(value: F64, goal: F64, most: F64) -> F64 { value + min(max(goal - value, -most), most) }

fn between_stops(x: F64) -> F64 {
  if x >= right_stop { right_stop } else if x >= left_stop { x } else { left_stop }
}

// Its weight on each meter of track at x, which is a smooth hump that adds up to the whole.
pub fn Train.weight_a_meter(self, x: F64) -> F64 {
  away = (x - @x).abs() / reach
  if away < 1.0 { weight * (1.0 + (pi * away).cos()) / (2.0 * reach) } else { 0.0 }
}
