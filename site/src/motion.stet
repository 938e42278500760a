// The animation: the flock's orbit, and the scramble that a blink sets off.
import ./chimes
import ./dance { Dance, choreograph }
import ./layout { Orbit }
import ./overlay
import ./play

// How long each pair of fliers stays closest.
const seconds_a_pair = 1.6

var orbit = Orbit { size: play.game.bank.flock.size }

// The place of the flier that leads the closest pair. A live value only wakes its readers when it
// changes, so what's worked out from this one isn't done at every frame.
pub live leader = @orbit.leader()

// A held flock waits, and moves only when the player asks for another pair.
pub var is_held = Window.matches_media("(prefers-reduced-motion: reduce)")

// A skip takes effect at once, and the picture catches up. It's this many places behind.
var lag = 0.0
pub live drawn_orbit = @orbit.advanced(-@lag)

// The scramble that's being shown. The flock waits for it, and the blink counts once it's over.
pub var scramble: Dance? = none
pub var scramble_time = 0.0

pub fn reset() {
  @orbit = Orbit { size: play.game.bank.flock.size }
  @scramble = none
}

pub fn toggle_hold() { @is_held = not @is_held }

// Turns the flock until the pair that's this many places on is level under the nose.
pub fn skip_pairs(count: Int) {
  places = F64(@leader + count) + 0.5 - @orbit.turn
  @orbit = @orbit.advanced(places)
  @lag += places
}

pub fn start_scramble() {
  @scramble = choreograph(play.game.bank, @orbit)
  @scramble_time = 0.0
  @lag = 0.0
}

pub fn stop_scramble() { @scramble = none }

// Moves things on at every frame, and never returns.
pub fn run_frames(after_scramble: fn()) {
  var last_frame = await Window.next_frame()
  loop {
    now = await Window.next_frame()

    // A hidden tab gets no frames, so a long gap counts as a short one.
    seconds = min(now - last_frame, 100.0) / 1000.0
    last_frame = now
    if @scramble is none {
      advance_flock(seconds)
    } else {
      advance_scramble(seconds, after_scramble)
    }
  }
}

fn advance_flock(seconds: F64) {
  @lag = if @lag.abs() < 0.002 { 0.0 } else { @lag * (-12.0 * seconds).exp() }
  if overlay.shown is none and not @is_held { @orbit = @orbit.advanced(seconds / seconds_a_pair) }
}

fn advance_scramble(seconds: F64, after_scramble: fn()) {
  dance = @scramble else return
  until = @scramble_time + seconds
  for arrival in dance.arrivals_between(@scramble_time, until) { chimes.arrive(arrival) }
  @scramble_time = until
  if until >= dance.length() {
    stop_scramble()
    after_scramble()
  }
}
