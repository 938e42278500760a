// The studio's list of crowns, and the dialog for the one that's picked.
import icons { Icon }
import widgets/dialog
import ./commissions { Commission }
import ./controls { ignore_held_press }
import ./design { tidy_title, usual_title }
import ./notebook { CrownedHead }
import ./play
import ./request { Request }
import ./sharing { CopyLink }
import ./words
import ./workbench

// Hundreds of sketches would freeze the page, so only the shelves near the screen are drawn. A shelf
// fills its rows, whether it has three, four or six columns.
const shelf_size = 12

pub view Listing() {
  var picked: Request? = none
  live shown = workbench.crowns else []

  <section class="listing" aria-label="Crowns to make">
    <p class="count working" role="status">
      if workbench.crowns is some(crowns) {
        {words.listed(crowns.size)}
      } else {
        <span class="spinner"></span>"Working out the crowns…"
      }
    </p>
    <div class="shelves">
      for at, shelf in @shown.chunks(shelf_size).list() key at row_height 300 {
        <div class="shelf">
          for request in shelf key request.wanted {
            <Offer request={request} on.click={@picked = request}/>
          }
        </div>
      }
    </div>
    if @picked is some(request) { <PickDialog request={request} on.close={@picked = none}/> }
  </section>
}

view Offer(request: Request, ...button) {
  <button
    class="tile offer plain"
    aria-label="Par {request.par()}: {words.colors(request.wanted)}"
    ...
  >
    <CrownedHead crown={request.wanted} aria-hidden="true"/>
    <small>"Par {request.par()}"</small>
  </button>
}

view PickDialog(request: Request, on.close) {
  var typed = ""
  live commission = Commission.from_studio(request, tidy_title(@typed))

  <dialog.Dialog class="pick" aria-label="Your crown" on.close={on.close()}>
    <form on.submit={play.begin(@commission)}>
      <CrownedHead crown={request.wanted} role="img" aria-label={words.colors(request.wanted)}/>
      <h2>{@commission.title} <small>" Par {request.par()}"</small></h2>
      <label>
        "Title"
        <input placeholder={usual_title} autocomplete="off" value={edit @typed}/>
        <small>"It's optional, and up to 24 characters are kept."</small>
      </label>
      <div class="choices">
        <button type="button" on.click={on.close()}>"Back"</button>
        <CopyLink commission={@commission}/>
        <button class="primary" autofocus on.keydown={ignore_held_press(event)}>
          "Play"<Icon name={icons.arrow_right}/>
        </button>
      </div>
    </form>
  </dialog.Dialog>
}
