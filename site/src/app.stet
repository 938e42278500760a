// A game in which a turtle blinks to arrange the butterflies on its head.
import icons { Icon }
import worker
import widgets/dialog
import widgets/shortcuts
import widgets/toasts
import widgets/tooltips
import ./background
import ./chimes
import ./controls { Controls }
import ./field_guide { FieldGuide }
import ./gallery { AlbumDialog }
import ./help
import ./notebook { RequestCard }
import ./painting { PortraitDialog }
import ./play
import ./sharing { BrowserCopier, Copier }
import ./stage { Stage }
import ./studio { StudioDialog }

with Copier = BrowserCopier {}

// A worker's script may never come, and only background knows when to stop waiting for it.
claim never uses worker.Workers except [background.run]

view Page() {
  var listener = shortcuts.Listener()

  fn press_key(event: KeyEvent) {
    // On a button that has the focus, Space presses that button instead.
    if event.key == " " and event.target_is_self {
      event.prevent_default()
      if not event.repeat { play.press() }
    } else if @listener.press(event, help.commands) is some(command) {
      help.run(command)
    }
  }

  <main class="game light" on.keydown={press_key(event)}>
    if not play.is_opening {
      <Masthead/>
      <RequestCard/>
      <Stage/>
      <Controls/>
      <FieldGuide/>
    }
    <tooltips.Tooltips/>
    <toasts.ToastList/>
    match play.overlay {
      :portrait(id, portrait) => <PortraitDialog id={id} portrait={portrait}/>
      :album => <AlbumDialog/>
      :studio => <StudioDialog/>
      :help => <help.HelpDialog/>
      :trial(_) => <TrialDialog/>
      none => {}
    }
  </main>
}

// It goes by itself, as soon as the test is over.
view TrialDialog() {
  <dialog.AlertDialog class="trial" aria-label="Testing the crown" on.close={}>
    <p class="working"><span class="spinner"></span>"Testing this crown by blinks…"</p>
  </dialog.AlertDialog>
}

view Masthead() {
  <header class="masthead">
    <h1>"A Crown of Butterflies"</h1>
    // As with the buttons under the picture, a click leaves the focus where it was.
    <nav on.mousedown.prevent={}>
      <button class="ghost stacked" on.click={play.show(:album)}>
        <Icon name={icons.images}/>"Album"
      </button>
      <button class="ghost stacked" on.click={play.show(:studio)}>
        <Icon name={icons.palette}/>"Studio"
      </button>
      <button
        class="ghost icon"
        aria-label="Sound"
        data-tip="Sound"
        aria-pressed={chimes.is_on}
        on.click={chimes.toggle()}
      >
        <Icon name={if chimes.is_on { icons.volume_2 } else { icons.volume_x }}/>
      </button>
      <button
        class="ghost icon"
        aria-label="How to play"
        data-tip="How to play"
        data-tip-keys="?"
        on.click={play.show(:help)}
      >
        <Icon name={icons.circle_help}/>
      </button>
    </nav>
  </header>
}
