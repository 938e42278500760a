// One attempt at a request.
import ./request { Request }
import ./riverbank { Blink, Riverbank, has_same_butterflies, is_route, played }
import ./species { Perch }

pub type Game {
  pub readonly request: Request,
  pub readonly bank: Riverbank,
  // The riverbank before each blink so far.
  history: List<Riverbank>,
  // The blinks that the player has made, and hasn't taken back.
  pub readonly route: List<Size>,
}
  // Whatever the player does, the butterflies are those that the request began with.
  claim has_same_butterflies(@bank, @request.start)
  claim every earlier in @history { has_same_butterflies(earlier, @request.start) }

  // The riverbank is just where those blinks lead, and Undo retraces them.
  claim is_route(@request.start, @route) and @bank == played(@request.start, @route)
  claim @history.size == @route.size
  claim every at, earlier in @history { earlier == played(@request.start, @route[..at]) }

pub fn Game.new(take request: Request) -> Game {
  claim result.request == old request and result.route.is_empty()

  Game { bank: request.start, request, history: [], route: [] }
}

// The game once these blinks have been made.
pub fn Game.after(take request: Request, route: [Size]) -> Game {
  require request.start.can_follow(route)
  claim result.request == old request and result.route == route

  var game = Game(request)
  for leader in route { _ = game.advance(leader) }

  game
}

// Saved text can be edited by hand, so blinks that can't be played count as none.
pub fn Game.resumed(request: Request, kept: [Size]) -> Game {
  claim result.request == request
  claim if is_route(request.start, kept) { result.route == kept } else { result.route.is_empty() }

  if request.start.can_follow(kept) { Game.after(request, kept) } else { Game(request) }
}

// Coming back to this crown should bring up these blinks. One that has been won starts afresh.
pub fn Game.route_to_keep(self) -> List<Size> {
  claim if @bank.crown == @request.wanted { result.is_empty() } else { result == @route }

  if @is_won() { [] } else { @route }
}

pub fn Game.blinks(self) -> Size {
  claim result == @route.size

  @history.size
}

pub fn Game.is_matched(self, perch: Perch) -> Bool {
  @bank.sitter(perch) == @request.wanted[Int(perch)]
}

pub fn Game.is_won(self) -> Bool { @bank.crown == @request.wanted }

// Returns none, and does nothing, once the crown is finished.
pub fn Game.blink(edit self, leader: Size) -> Blink? {
  require leader < @bank.flock.size
  claim (result is none) == (old @bank.crown == @request.wanted)
  claim @request == old @request
  claim match result {
    none => identical(self, old self)
    some(blink) => @bank == blink.after and @history == old @history + [old @bank]
  }

  claim result is none or result == (old @bank).blink(leader)
  claim result is none or @route == old @route + [leader]

  if @is_won() { none } else { @advance(leader) }
}

fn Game.advance(edit self, leader: Size) -> Blink {
  require leader < @bank.flock.size
  claim result == (old @bank).blink(leader) and @bank == result.after
  claim @history == old @history + [old @bank] and @route == old @route + [leader]
  claim @request == old @request

  blink = @bank.blink(leader)
  @history.push(@bank)
  @route.push(leader)
  @bank = blink.after
  blink
}

// Takes back the latest blink, if there is one.
pub fn Game.undo(edit self) {
  claim if old @history.is_empty() {
    identical(self, old self)
  } else {
    @history + [@bank] == old @history and @route == (old @route)[..@history.size]
  }

  claim @request == old @request

  @bank = @history.pop() else return
  @route.truncate(@history.size)
}
