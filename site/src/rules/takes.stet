// A take: a coaster as it stood, and all that was then done to it.
import ./coaster { Coaster, Move }
import ./joint { Slip }

// A take lasts for at most this many of the coaster's milliseconds.
pub const longest = 60_000

pub type Take {
  pub readonly start: Coaster,
  // For each millisecond, the moves that were made just before it. Then those since the last one.
  beats: List<List<Move>> = [],
  latest: List<Move> = [],
  pub readonly slip_count: Int = 0,
}
  claim @slip_count == slips_of(@start, @beats).size

pub fn Take.new(start: Coaster) -> Take { Take { start } }

// In milliseconds.
pub fn Take.length(self) -> Size { @beats.size }

pub fn Take.add_move(edit self, move: Move) {
  claim identical(@ending(), made(old @ending(), move))
  claim identical(self, Take { ..old self, latest: @latest })

  @latest.push(move)
}

pub fn Take.add_millisecond(edit self, slip_count: Size) {
  proved require slip_count == stepped(@ending()).slips.size
  claim identical(@ending(), stepped(old @ending()).coaster)
  claim @continues(old self, stepped(old @ending()).slips)

  @beats.push(replace(edit @latest, []))
  @slip_count += slip_count
}

// Takes a coaster through the millisecond that comes after `done` of them, and gives its slips.
pub fn Take.perform(self, done: Size, edit coaster: Coaster) -> List<Slip> {
  proved require done < @length()
  claim joint.are_counted(result, old coaster.joints, coaster.joints)
  claim Coaster.advance.calls.size == 1 and Coaster.advance(milliseconds: 1) called

  // A coaster that's just as the take's was then does just what that one did.
  claim if identical(old coaster, @coaster_after(done)) {
    identical(coaster, @coaster_after(done + 1))
      and identical(@slips_within(done + 1), @slips_within(done) + result)
  }

  make_all(edit coaster, @beats[done])
  coaster.advance(1)
}

// A dial may have been turned between the last frame and Stop.
pub fn Take.finish(self, edit coaster: Coaster) {
  claim identical(coaster.joints, old coaster.joints)
  claim if identical(old coaster, @coaster_after(@length())) { identical(coaster, @ending()) }

  make_all(edit coaster, @latest)
}

fn make_all(edit coaster: Coaster, moves: [Move]) {
  claim identical(coaster, moved(old coaster, moves))
  claim identical(coaster.joints, old coaster.joints)

  for move in moves { coaster.make(move) }
}

// The rest is for claims. It says what a take's coaster does, given its moves and nothing else.
pub spec fn Take.coaster_after(self, done: Size) -> Coaster { performed(@start, @beats[..done]) }
pub spec fn Take.slips_within(self, done: Size) -> [Slip] { slips_of(@start, @beats[..done]) }
pub spec fn Take.ending(self) -> Coaster { moved(performed(@start, @beats), @latest) }
pub spec fn Take.slips(self) -> [Slip] { slips_of(@start, @beats) }

// It's the take from `before`, with one more millisecond, which had these slips.
pub spec fn Take.continues(self, before: Take, slips: [Slip]) -> Bool {
  identical(@start, before.start)
    and @length() == before.length() + 1
    and identical(@slips(), before.slips() + slips)
}

spec fn performed(start: Coaster, beats: [List<Move>]) -> Coaster {
  moves = beats.last() else return start
  stepped(moved(performed(start, beats[..beats.size - 1]), moves)).coaster
}

spec fn slips_of(start: Coaster, beats: [List<Move>]) -> [Slip] {
  moves = beats.last() else return []
  earlier = beats[..beats.size - 1]
  slips_of(start, earlier) + stepped(moved(performed(start, earlier), moves)).slips
}

spec fn moved(start: Coaster, moves: [Move]) -> Coaster {
  move = moves.last() else return start
  made(moved(start, moves[..moves.size - 1]), move)
}

// A spec function can't change a coaster, so these two do that to a copy.
pub fn made(start: Coaster, move: Move) -> Coaster {
  var coaster = start
  coaster.make(move)
  coaster
}

pub data Stepped { coaster: Coaster, slips: List<Slip> }

pub fn stepped(start: Coaster) -> Stepped {
  var coaster = start
  slips = coaster.advance(1)
  Stepped { coaster, slips }
}
