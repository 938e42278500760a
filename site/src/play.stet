// The state of the game on the screen, and everything that the player can do to it.
import ./commissions { commissions }
import ./dance { Dance, choreograph }
import ./game { Game }
import ./layout { Orbit }
import ./words

// How long each pair of fliers stays closest.
const seconds_a_pair = 1.6

pub var commission = commissions()[0]
pub var game = Game(@commission.request)
pub var orbit = Orbit { size: @game.bank.flock.size }

// The scramble that's being shown. The flock waits for it, and the blink counts once it's over.
pub var scramble: Dance? = none
pub var scramble_time = 0.0

// Where the latest blink sent its butterflies.
pub var report = ""

// A live value only wakes its readers when it changes, so the forecast isn't made at every frame.
pub live leader = @orbit.leader()
pub live forecast = @game.bank.blink(@leader).after.crown

pub live can_undo = @scramble is not none or @game.blinks() > 0
pub live can_blink = @scramble is none and not @game.is_won()

pub fn blink() {
  if not @can_blink { return }
  @scramble = choreograph(@game.bank, @orbit)
  @scramble_time = 0.0
}

fn finish_blink() {
  @scramble = none
  finished = @game.blink(@leader) else return
  @report = words.report(finished)
}

// In the middle of a scramble, this takes back the blink that set it off.
pub fn undo() {
  if @scramble is none { @game.undo() }
  @scramble = none
  @report = ""
}

pub fn start_over() {
  @game = Game(@commission.request)
  @scramble = none
  @report = ""
}

fn pass_time(seconds: F64) {
  if @scramble?.length() is some(length) {
    @scramble_time += seconds
    if @scramble_time >= length { finish_blink() }
  } else {
    @orbit = @orbit.advanced(seconds / seconds_a_pair)
  }
}

task animate {
  var last_frame = await Window.next_frame()
  loop {
    now = await Window.next_frame()

    // A hidden tab gets no frames, so a long gap counts as a short one.
    pass_time(min(now - last_frame, 100.0) / 1000.0)
    last_frame = now
  }
}
