// The crown that's being played, and its game. The views read these, and change them through moves
// and choosing, which keep the rest of the page in step.
import ./commissions { Commission }
import ./game { Game }
import ./opening
import ./riverbank { Blink }
import ./saves

pub var commission = opening.crown()

// The blinks that are saved for this crown, by this tab or another.
pub live kept_route = saves.album.route(@commission.id)

pub var game = Game.resumed(@commission.request, @kept_route)

pub fn switch_to(take commission: Commission) {
  @commission = commission
  resume()
}

pub fn resume() { @game = Game.resumed(@commission.request, @kept_route) }

pub fn blink(leader: Size) -> Blink? { @game.blink(leader) }

pub fn undo() { @game.undo() }

pub fn start_over() { @game = Game(@commission.request) }

pub fn save() { saves.keep(@game, @commission) }
