// How the coaster keeps time on a quick screen and on a slow one. Frames are in milliseconds.

// Slips come a frame's worth at a time. Playing them `delay` seconds late keeps their spacing.
// A long gap, such as a hidden tab's, counts as only `most_counted` milliseconds.
pub table Pace | delay: F64 | most_counted: Size {
  quick        | 0.05       | 50
  slow         | 0.15       | 120
}

// The frames of a screen that shows 20 a second, and of one that shows about 10, unevenly.
const longest_quick_frame = 50
const longest_slow_frame = 120

// A quick sound may have enough in hand to play through one frame that's no longer than this.
const longest_hiccup = 66

// A screen has sped up once it has shown this many quick frames in a row.
const settled = 5

pub type Screen { pub readonly pace: Pace = :quick, quick_frames: Size = settled }

pub fn Screen.new() -> Screen { Screen {} }

// Takes the time since the last frame, and gives how much of it the coaster should live through.
pub fn Screen.count_frame(edit self, gap: Size, is_silent: Bool) -> Size {
  // At 10 frames a second or more no time is lost, and however long the gap, there's no backlog.
  claim if gap <= 100 { result == gap }
  claim result <= gap and result <= 120

  // At 20 or more the wait doesn't grow. Under that it does, by the second frame at the latest.
  claim if gap <= 50 and old @pace == :quick { @pace == :quick }
  claim if 50 < gap <= 100 {
    @quick_frames == 0 and (@pace == :slow or not is_silent and old @quick_frames > 0)
  }

  // It shrinks again in a silence, after five quick frames, and never in the middle of a sound.
  claim if gap <= 50 { @quick_frames == min(old @quick_frames + 1, 5) }
  claim if gap <= 50 and is_silent and @quick_frames == 5 { @pace == :quick }
  claim if old @pace == :slow and not is_silent { @pace == :slow }

  if gap > longest_slow_frame { return @pace.most_counted }
  if gap <= longest_quick_frame {
    @quick_frames = min(@quick_frames + 1, settled)
    if is_silent and @quick_frames == settled { @pace = :quick }
  } else {
    // A longer wait leaves a hole in any sound that's playing, so a lone hiccup isn't worth one.
    if is_silent or gap > longest_hiccup or @quick_frames < settled { @pace = :slow }
    @quick_frames = 0
  }

  gap
}
