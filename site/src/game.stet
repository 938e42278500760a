// One attempt at a request.
import ./request { Request }
import ./riverbank { Blink, Riverbank, has_same_butterflies }
import ./species { Perch }

pub type Game {
  pub readonly request: Request,
  pub readonly bank: Riverbank,
  // The riverbank before each blink so far.
  history: List<Riverbank>,
}
  // Whatever the player does, the butterflies are those that the request began with.
  claim has_same_butterflies(@bank, @request.start)
  claim every earlier in @history { has_same_butterflies(earlier, @request.start) }

pub fn Game.new(take request: Request) -> Game {
  Game { bank: request.start, request, history: [] }
}

pub fn Game.blinks(self) -> Size { @history.size }

pub fn Game.is_matched(self, perch: Perch) -> Bool {
  @bank.sitter(perch) == @request.wanted[Int(perch)]
}

pub fn Game.is_won(self) -> Bool { @bank.crown == @request.wanted }

// Returns none, and does nothing, once the crown is finished.
pub fn Game.blink(edit self, leader: Size) -> Blink? {
  require leader < @bank.flock.size
  claim (result is none) == old @is_won()
  claim match result {
    none => identical(self, old self)
    some(blink) => @bank == blink.after and @history == old @history + [old @bank]
  }

  claim result is none or result == (old @bank).blink(leader)

  if @is_won() { return none }
  blink = @bank.blink(leader)
  @history.push(@bank)
  @bank = blink.after
  blink
}

// Takes back the latest blink, if there is one.
pub fn Game.undo(edit self) {
  claim if old @history.is_empty() {
    identical(self, old self)
  } else {
    @history + [@bank] == old @history
  }

  @bank = @history.pop() else return
}
