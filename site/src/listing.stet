// The studio's list of crowns, and the dialog for the one that's picked.
import icons { Icon }
import widgets/dialog
import widgets/menus
import ./catalog { Filter }
import ./choosing
import ./commissions { Commission }
import ./crowned_head { CrownedHead }
import ./design { tidy_title, usual_title }
import ./held_keys { ignore_held_press }
import ./picker { SpeciesPicker }
import ./request { Request }
import ./sharing { CopyLink }
import ./species { Perch }
import ./words
import ./workbench

// Hundreds of sketches would freeze the page, so only the shelves near the screen are drawn. A
// shelf fills its rows, whether it has three, four or six columns.
const shelf_size = 12

pub view Listing() {
  var picked: Request? = none
  var filter = Filter {}
  live shown = (workbench.crowns else []).filter(request => @filter.allows(request))

  <section class="listing" aria-label="Crowns to make">
    <Filters filter={edit @filter}/>
    <div class="summary">
      <p class="count working" role="status">
        if workbench.crowns is some(crowns) {
          {words.listed(@shown.size, crowns.size)}
        } else {
          <span class="spinner"></span>"Working out the crowns…"
        }
      </p>
      <button class="link" aria-disabled={@filter == Filter {}} on.click={@filter = Filter {}}>
        "Show all"
      </button>
    </div>
    // The key brings a narrowed list back to its top.
    <div class="shelves" key={@filter}>
      for at, shelf in @shown.chunks(shelf_size).list() key at row_height 300 {
        <div class="shelf">
          for request in shelf key request.wanted {
            <Offer request={request} on.click={@picked = request}/>
          }
        </div>
      }
    </div>
    if @picked is some(request) {
      <PickDialog request={request} on.close={@picked = none}/>
    }
  </section>
}

view Filters(edit filter: Filter) {
  // A par that has been chosen is still offered, though the riverbank may have none like it now.
  live longest = max(workbench.crowns?.last()?.par() else 0, @filter.par else 0)

  <div class="filters" role="group" aria-label="Narrow the list">
    <h3>"The crowns " <small>"Narrow them by par, symmetry or perch."</small></h3>
    <div class="row">
      <select aria-label="Par" value={edit @filter.par}>
        <option value="">"Any par"</option>
        for par in 1..=@longest { <option value="{par}">"Par {par}"</option> }
      </select>
      <label><input type="checkbox" checked={edit @filter.is_symmetrical}/>"Symmetrical"</label>
    </div>
    <div class="pickers">
      for perch in Perch.all {
        chosen = @filter.sitters[Int(perch)]
        <div>
          <SpeciesPicker
            name="Wanted on the {perch.title}"
            chosen={chosen}
            on.pick={@filter.sitters[Int(perch)] = value}
          >
            <menus.Option selected={chosen is none} on.click={@filter.sitters[Int(perch)] = none}>
              "Any"
            </menus.Option>
          </SpeciesPicker>
          <small aria-hidden="true">{perch.title}</small>
        </div>
      }
    </div>
  </div>
}

view Offer(request: Request, ...button) {
  <button
    class="tile offer plain"
    aria-label="Par {request.par()}: {words.colors(request.wanted)}"
    ...
  >
    <CrownedHead crown={request.wanted} aria-hidden="true"/>
    <small>"Par {request.par()}"</small>
  </button>
}

view PickDialog(request: Request, on.close) {
  var typed = ""
  live commission = Commission.from_studio(request, tidy_title(@typed))

  <dialog.Dialog class="pick" aria-label="Your crown" on.close={on.close()}>
    <form on.submit={choosing.begin(@commission)}>
      <CrownedHead crown={request.wanted} role="img" aria-label={words.colors(request.wanted)}/>
      <h2>{@commission.title} <small>" Par {request.par()}"</small></h2>
      <label>
        "Title"
        <input placeholder={usual_title} autocomplete="off" value={edit @typed}/>
        <small>"It's optional, and up to 24 characters are kept."</small>
      </label>
      <div class="choices">
        <button type="button" on.click={on.close()}>"Back"</button>
        <CopyLink commission={@commission}/>
        <button class="primary" autofocus on.keydown={ignore_held_press(event)}>
          "Play"<Icon name={icons.arrow_right}/>
        </button>
      </div>
    </form>
  </dialog.Dialog>
}
