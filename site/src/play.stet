// The state of the game on the screen, and everything that the player can do to it.
import ./commissions { commissions }
import ./game { Game }
import ./layout { Orbit }

// How long each pair of fliers stays closest.
const seconds_a_pair = 1.6

pub var commission = commissions()[0]
pub var game = Game(@commission.request)
pub var orbit = Orbit { size: @game.bank.flock.size }

pub fn blink() { _ = @game.blink(@orbit.leader()) }

pub fn undo() { @game.undo() }

pub fn start_over() { @game = Game(@commission.request) }

task circle {
  var last_frame = await Window.next_frame()
  loop {
    now = await Window.next_frame()

    // A hidden tab gets no frames, so a long gap counts as a short one.
    seconds = min(now - last_frame, 100.0) / 1000.0
    last_frame = now
    @orbit = @orbit.advanced(seconds / seconds_a_pair)
  }
}
