// After a crash, the latest portraits come back a moment after the page opens. So the crown that
// the page picked may turn out to be won.
import ./moves
import ./opening
import ./play
import ./saves

live numbered_portraits = saves.album.portraits.filter((crown, _) => crown is :numbered(_))

task pick_again {
  run while not opening.is_chosen
  restart on @numbered_portraits

  if play.commission.id is :numbered(number) and saves.was_won_before_opening(number) {
    moves.take_up(opening.first_without_portrait())
  }
}
