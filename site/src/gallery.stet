// The album: a portrait of each finished crown, and a sketch of each commission that's still to do.
import icons { Icon }
import widgets/dialog
import ./album { Portrait }
import ./commissions { Commission, CrownId, commissions }
import ./design { Design }
import ./notebook { CrownedHead }
import ./painting { Painting }
import ./play
import ./studio_album { HalfMade }

pub view AlbumDialog() {
  live listed = commissions()
  live wild = play.album.portraits.keys().filter(number => number > @listed.size).sorted()
  live portraits = play.album.portraits.size + play.studio_album.portraits.size
  live stars = play.album.stars() + play.studio_album.stars()

  <dialog.Dialog class="album" aria-label="Album" on.close={play.show(none)}>
    <header>
      <h2>"Album"</h2>
      <p>"{@portraits.with_noun("portrait", "portraits")}, {@stars.with_noun("star", "stars")}"</p>
      <button class="icon" aria-label="Close" on.click={play.show(none)}>
        <Icon name={icons.x}/>
      </button>
    </header>
    <div class="tiles">
      for at, commission in @listed key at {
        number = at + 1
        if play.album.portraits.get(number) is some(portrait) {
          <Earned id={commission.id} portrait={portrait}/>
        } else {
          <Waiting number={number} commission={commission}/>
        }
      }
      for number in @wild {
        <Earned id={:numbered(number)} portrait={play.album.portraits[number]}/>
      }
    </div>
    <div class="choices">
      <button on.click={play.begin_after(:numbered(@listed.size))}>
        <Icon name={icons.dices}/>"A wild crown"
      </button>
    </div>
    <StudioCrowns/>
  </dialog.Dialog>
}

// As with a numbered crown, a replay that's half made is taken up from its portrait.
view StudioCrowns() {
  live kept = play.studio_album

  <section class="studio-crowns" aria-label="Studio crowns">
    <h3>"Studio crowns"</h3>
    if @kept.portraits.is_empty() and @kept.half_made.is_empty() {
      <p>"Crowns from the studio are kept here, once you've begun them."</p>
    }
    <div class="tiles">
      for design, portrait in @kept.portraits { <Earned id={:studio(design)} portrait={portrait}/> }
      for design, half_made in @kept.half_made if not @kept.portraits.has(design) {
        <Begun design={design} half_made={half_made}/>
      }
    </div>
  </section>
}

view Earned(id: CrownId, portrait: Portrait) {
  <button
    class="tile earned plain"
    aria-label="See {portrait.title}, {portrait.stars().with_noun("star", "stars")}"
    on.click={play.show(:portrait(id, portrait))}
  >
    <Painting portrait={portrait}/>
  </button>
}

view Waiting(number: Int, commission: Commission) {
  <button
    class="tile waiting plain"
    aria-label="Play {commission.title}"
    aria-current={commission.id == play.commission.id}
    on.click={play.begin(commission)}
  >
    <CrownedHead crown={commission.request.wanted} aria-hidden="true"/>
    <strong>"{number}. {commission.title}"</strong>
    <small>"Par {commission.request.par()}"</small>
  </button>
}

view Begun(design: Design, half_made: HalfMade) {
  <button
    class="tile waiting plain"
    aria-label="Play {half_made.title}, half made"
    aria-current={play.commission.id == :studio(design)}
    on.click={play.return_to(:studio(design), half_made.title)}
  >
    <CrownedHead crown={design.wanted} aria-hidden="true"/>
    <strong>{half_made.title}</strong>
    <small>"Half made, {half_made.route.size.with_noun("blink", "blinks")}"</small>
  </button>
}
