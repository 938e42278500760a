// The album: a portrait of each finished crown, and a sketch of each commission that's still to do.
import icons { Icon }
import widgets/dialog
import ./choosing
import ./commissions { Commission, CrownId, commissions }
import ./crowned_head { CrownedHead }
import ./design { Design }
import ./overlay
import ./painting { Painting }
import ./play
import ./portrait { Portrait }
import ./saves

// This doesn't change with another tab's blinks, so they don't have the portraits drawn again.
live portraits = saves.album.portraits

pub view AlbumDialog() {
  live listed = commissions()
  live numbers = @portraits.keys().filter_map(crown => crown.number())
  live wild = @numbers.filter(number => number > @listed.size).sorted()
  live stars = saves.album.stars()

  <dialog.Dialog class="album" aria-label="Album" on.close={overlay.close()}>
    <header>
      <h2>"Album"</h2>
      <p>
        "{@portraits.size.with_noun("portrait", "portraits")}, {@stars.with_noun("star", "stars")}"
      </p>
      <button class="icon" aria-label="Close" on.click={overlay.close()}>
        <Icon name={icons.x}/>
      </button>
    </header>
    <div class="tiles">
      for at, commission in @listed key at {
        if @portraits.get(commission.id) is some(portrait) {
          <Earned id={commission.id} portrait={portrait}/>
        } else {
          <Waiting number={at + 1} commission={commission}/>
        }
      }
      for number in @wild {
        <Earned id={:numbered(number)} portrait={@portraits[:numbered(number)]}/>
      }
    </div>
    <div class="choices">
      <button on.click={choosing.begin_after(:numbered(@listed.size))}>
        <Icon name={icons.dices}/>"A wild crown"
      </button>
    </div>
    <StudioCrowns/>
  </dialog.Dialog>
}

// As with a numbered crown, a replay that's half made is taken up from its portrait.
view StudioCrowns() {
  live earned = @portraits.filter((crown, _) => crown is :studio(_))
  live begun = saves.album.studio_titles

  <section class="studio-crowns" aria-label="Studio crowns">
    <h3>"Studio crowns"</h3>
    if @earned.is_empty() and @begun.is_empty() {
      <p>"Crowns from the studio are kept here, once you've begun them."</p>
    }
    <div class="tiles">
      for crown, portrait in @earned { <Earned id={crown} portrait={portrait}/> }
      for design, title in @begun if not @earned.has(:studio(design)) {
        <Begun design={design} title={title}/>
      }
    </div>
  </section>
}

view Earned(id: CrownId, portrait: Portrait) {
  <button
    class="tile earned plain"
    aria-label="See {portrait.title}, {portrait.stars().with_noun("star", "stars")}"
    on.click={overlay.show(:portrait(id, portrait))}
  >
    <Painting portrait={portrait}/>
  </button>
}

view Waiting(number: Int, commission: Commission) {
  <button
    class="tile waiting plain"
    aria-label="Play {commission.title}"
    aria-current={commission.id == play.commission.id}
    on.click={choosing.begin(commission)}
  >
    <CrownedHead crown={commission.request.wanted} aria-hidden="true"/>
    <strong>"{number}. {commission.title}"</strong>
    <small>"Par {commission.request.par()}"</small>
  </button>
}

view Begun(design: Design, title: Str) {
  live blinks = saves.album.route(:studio(design)).size

  <button
    class="tile waiting plain"
    aria-label="Play {title}, half made"
    aria-current={play.commission.id == :studio(design)}
    on.click={choosing.return_to(:studio(design), title)}
  >
    <CrownedHead crown={design.wanted} aria-hidden="true"/>
    <strong>{title}</strong>
    <small>"Half made, {@blinks.with_noun("blink", "blinks")}"</small>
  </button>
}
