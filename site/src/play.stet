// The state of the game on the screen, and everything that the player can do to it.
import router
import widgets/toasts
import ./background
import ./chimes
import ./commissions { Commission, CrownId }
import ./dance { Dance, choreograph }
import ./design { Design }
import ./game { Game }
import ./layout { Orbit }
import ./link
import ./outlook { Outlook }
import ./portrait { Portrait }
import ./saves
import ./shuffle { design_of, shuffled }
import ./wild { numbered }
import ./words

// How long each pair of fliers stays closest.
const seconds_a_pair = 1.6

live kept_route = saves.album.route(@commission.id)

// A studio crown that's to be played, once the page has made it by blinks.
pub data Trial { design: Design, title: Text, is_from_link: Bool }

pub type Overlay = portrait(CrownId, Portrait) | album | studio | help | trial(Trial)

pub var overlay: Overlay? = match link.opened() {
  :studio(design, title) => :trial(Trial { design, title, is_from_link: true })
  else => none
}

// While a link is being tested, there's no crown to show yet.
pub live is_opening = @overlay is :trial(trial) and trial.is_from_link

pub var commission =
  numbered(if link.opened() is :numbered(number) { number } else { saves.album.first_missing(1) })

// Until the player blinks or chooses a crown, it's the page that has picked this one.
var is_chosen = link.opened() is :numbered(_)

// After a crash, the latest portraits come back a moment after the page opens.
task pick_again {
  run while not @is_chosen
  restart on saves.album.portraits.filter((crown, _) => crown is :numbered(_))

  if @commission.id is :numbered(number) and saves.was_won_before_opening(number) {
    @commission = numbered(saves.album.first_missing(1))
    resume()
  }
}

pub var game = Game.resumed(@commission.request, @kept_route)
pub var orbit = Orbit { size: @game.bank.flock.size }

// A held flock waits, and moves only when the player asks for another pair.
pub var is_held = Window.matches_media("(prefers-reduced-motion: reduce)")

// A skip takes effect at once, and the picture catches up. It's this many places behind.
var lag = 0.0
pub live drawn_orbit = @orbit.advanced(-@lag)

// The scramble that's being shown. The flock waits for it, and the blink counts once it's over.
pub var scramble: Dance? = none
pub var scramble_time = 0.0

// Where the latest blink sent its butterflies.
var report = ""
var wants_hint = false

// The latest studio game that has been searched, and what was found.
var searched: (Game, Outlook)? = none

// This is none while a studio crown's search is going on. A numbered crown's is quick.
pub live outlook: Outlook? = match @commission.id {
  :numbered(_) => Outlook.of(@game)
  :studio(_) => if @searched is some((game, found)) and game == @game { found } else { none }
}

task search_ahead {
  run while @commission.id is :studio(_)
  restart on @game

  played = @game
  found = await background.run(() => Outlook.of(played))
  @searched = (played, found)
}

pub live is_hopeless = @outlook is some(found) and found.is_hopeless()

// The place of the leading flier in the pair that a hint points to.
pub live hinted: Size? = match @outlook {
  some(:open(leader, _)) if @wants_hint => leader
  else => none
}

pub live status = match @outlook {
  some(:spoiled(perch)) => words.spoiled(@game, perch)
  some(:stuck) => words.stuck
  some(:open(leader, blinks_left)) if @wants_hint => words.hint(@game.bank, leader, blinks_left)
  none if @wants_hint => words.searching
  some(:open(_, _)) | none if @report.is_empty() and not @can_undo => words.invitation
  else => @report
}

// A live value only wakes its readers when it changes, so the forecast isn't made at every frame.
pub live leader = @orbit.leader()
pub live forecast = @game.bank.blink(@leader).after.crown

pub live can_undo = @scramble is not none or @game.blinks() > 0
pub live can_hint = @can_blink and not @is_hopeless
pub live can_blink = @scramble is none and not @game.is_won()

// What the main button and the space bar do.
pub fn press() {
  present_portrait.stop()
  if @game.is_won() { show_portrait() } else { blink() }
}

pub fn blink() {
  if not @can_blink { return }
  @is_chosen = true
  @scramble = choreograph(@game.bank, @orbit)
  @scramble_time = 0.0
  @lag = 0.0
  forget_remarks()
  chimes.blink()
}

fn forget_remarks() {
  @report = ""
  @wants_hint = false
}

pub fn ask_for_hint() {
  if @can_hint { @wants_hint = true }
}

fn finish_blink() {
  @scramble = none
  finished = @game.blink(@leader) else return
  @report = words.report(finished)
  save()
  if not @game.is_won() { return }
  chimes.fanfare()
  present_portrait()
}

fn save() { saves.keep(@game, @commission) }

// A crown is the same in every tab, so that a blink in one never writes over another's.
task catch_up {
  restart on @kept_route

  if @kept_route != @game.route_to_keep() { resume() }
}

// The player gets a moment with the finished crown before the portrait covers it.
action present_portrait() {
  restart if running

  await sleep(700ms)
  if @overlay is none { show_portrait() }
}

fn show_portrait() {
  portrait = Portrait.earned_by(@game, @commission) else return
  @overlay = :portrait(@commission.id, portrait)
}

pub fn show(overlay: Overlay?) { @overlay = overlay }

pub fn begin(take commission: Commission) {
  router.replace(link.address(commission.id, commission.title))
  @commission = commission
  @is_chosen = true
  @overlay = none
  resume()
}

// Takes up a crown from the album, which doesn't keep the blinks that show that it can be made.
pub fn return_to(id: CrownId, title: Str) {
  match id {
    :numbered(number) => begin(numbered(number))
    :studio(_) if id == @commission.id => begin(Commission { ..@commission, title })
    :studio(design) => @overlay = :trial(Trial { design, title, is_from_link: false })
  }
}

// Begins this crown with its fliers in another order. Returns false, and does nothing, if there's
// none to offer.
pub fn begin_shuffled(id: CrownId, title: Str) -> Bool {
  seed = Random.below(Int.max_value())
  request = (await background.run(() => shuffled(design_of(id), seed))) else return false
  begin(Commission.from_studio(request, title))
  true
}

task hold_trial {
  restart on @overlay

  :trial(trial) = @overlay else return
  design = trial.design
  if await background.run(() => design.tested()) is some(request) {
    begin(Commission.from_studio(request, trial.title))
  } else {
    @overlay = none
    refuse_link(words.unlisted(design))
  }
}

task notice_malformed_link {
  if link.opened() is :malformed { refuse_link(words.malformed) }
}

fn refuse_link(why: Str) { toasts.show(why, kind: :warning, duration: 0s) }

fn resume() { put_on_stage(Game.resumed(@commission.request, @kept_route)) }

fn put_on_stage(take game: Game) {
  @game = game
  @orbit = Orbit { size: @game.bank.flock.size }
  @scramble = none
  forget_remarks()
}

// Past the last crown that a link can name, the numbers start again.
pub fn begin_after(id: CrownId) {
  next = saves.album.first_missing(if id is :numbered(number) { number + 1 } else { 1 })
  begin(numbered(if next <= link.highest_number { next } else { saves.album.first_missing(1) }))
}

// In the middle of a scramble, this takes back the blink that set it off.
pub fn undo() {
  if @scramble is none { @game.undo() }
  @scramble = none
  forget_remarks()
  save()
}

pub fn start_over() {
  put_on_stage(Game(@commission.request))
  save()
}

pub fn toggle_hold() {
  @is_held = not @is_held
  if @is_held { skip_pairs(0) } else { @report = "" }
}

// Turns the flock until the pair that's this many places on is level under the nose.
pub fn skip_pairs(count: Int) {
  if not @can_blink { return }
  places = F64(@leader + count) + 0.5 - @orbit.turn
  @orbit = @orbit.advanced(places)
  @lag += places
  if @is_held { @report = words.closest(@game.bank, @leader) }
}

fn advance_scramble(seconds: F64) {
  dance = @scramble else return
  until = @scramble_time + seconds
  for arrival in dance.arrivals_between(@scramble_time, until) { chimes.arrive(arrival) }
  @scramble_time = until
  if until >= dance.length() { finish_blink() }
}

fn advance_flock(seconds: F64) {
  @lag = if @lag.abs() < 0.002 { 0.0 } else { @lag * (-12.0 * seconds).exp() }
  if @overlay is none and not @is_held { @orbit = @orbit.advanced(seconds / seconds_a_pair) }
}

task animate {
  var last_frame = await Window.next_frame()
  loop {
    now = await Window.next_frame()

    // A hidden tab gets no frames, so a long gap counts as a short one.
    seconds = min(now - last_frame, 100.0) / 1000.0
    last_frame = now
    if @scramble is none { advance_flock(seconds) } else { advance_scramble(seconds) }
  }
}
