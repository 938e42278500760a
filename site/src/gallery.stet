// The album: a portrait of each finished crown, and a sketch of each commission that's still to do.
import icons { Icon }
import widgets/dialog
import ./album { Portrait }
import ./commissions { Commission, commissions }
import ./notebook { CrownedHead }
import ./painting { Painting }
import ./play

pub view AlbumDialog() {
  live listed = commissions()
  live wild =
    play.album.portraits.values().filter(it => it.number > @listed.size).sorted_by(it => it.number)
  live portraits = play.album.portraits.size.with_noun("portrait", "portraits")

  <dialog.Dialog class="album" aria-label="Album" on.close={play.show(none)}>
    <header>
      <h2>"Album"</h2>
      <p>"{@portraits}, {play.album.stars().with_noun("star", "stars")}"</p>
      <button class="icon" aria-label="Close" on.click={play.show(none)}>
        <Icon name={icons.x}/>
      </button>
    </header>
    <div class="tiles">
      for commission in @listed key commission.number {
        if play.album.portraits.get(commission.number) is some(portrait) {
          <Earned portrait={portrait}/>
        } else {
          <Waiting commission={commission}/>
        }
      }
      for portrait in @wild key portrait.number { <Earned portrait={portrait}/> }
    </div>
    <div class="choices">
      <button on.click={play.begin_after(@listed.size)}>
        <Icon name={icons.dices}/>"A wild crown"
      </button>
    </div>
  </dialog.Dialog>
}

view Earned(portrait: Portrait) {
  <button
    class="tile earned plain"
    aria-label="See {portrait.title}, {portrait.stars().with_noun("star", "stars")}"
    on.click={play.show(:portrait(portrait))}
  >
    <Painting portrait={portrait}/>
  </button>
}

view Waiting(commission: Commission) {
  <button
    class="tile waiting plain"
    aria-label="Play {commission.title}"
    aria-current={commission.number == play.commission.number}
    on.click={play.begin(commission.number)}
  >
    <CrownedHead crown={commission.request.wanted} aria-hidden="true"/>
    <strong>"{commission.number}. {commission.title}"</strong>
    <small>"Par {commission.request.par()}"</small>
  </button>
}
