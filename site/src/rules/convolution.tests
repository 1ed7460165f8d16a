import random
import ./echo

test "it agrees with adding up the echo of each sample, across the edges of its blocks" {
  set_time_limit(120s)
  var rng = random.new(3)
  sound = List.filled_by(each(0, 1, 32_768, 100_000), _ => F32(rng.float() - 0.5))
  response = echo.response(0)
  heard = convolve(sound, response)
  expect heard.size == sound.size
  for at in [0, 1, 999, 31_999, 32_000, 32_767, 32_768, 32_769, 65_535, 65_536, 99_999] {
    if at >= sound.size { continue }
    var total = 0.0
    for ago in 0..min(response.size, at + 1) { total += F64(response[ago]) * F64(sound[at - ago]) }
    expect F64(heard[at]).is_near(total, 1e-7)
  }
}
