// A game in which a turtle blinks to arrange the butterflies on its head.
import icons { Icon }
import worker
import widgets/shortcuts
import widgets/toasts
import widgets/tooltips
import ./background
import ./chimes
import ./controls { Controls }
import ./field_guide { FieldGuide }
import ./gallery { AlbumDialog }
import ./help
import ./moves
import ./notebook { RequestCard }
import ./overlay
import ./portrait_dialog { PortraitDialog }
import ./recovery  // Nothing calls it, but its task starts with the page.
import ./sharing { BrowserCopier, Copier }
import ./stage { Stage }
import ./studio { StudioDialog }
import ./trial

with Copier = BrowserCopier {}

// A worker's script may never come, and only background knows when to stop waiting for it.
claim never uses worker.Workers except [background.run]

view Page() {
  var listener = shortcuts.Listener()

  fn press_key(event: KeyEvent) {
    // On a button that has the focus, Space presses that button instead.
    if event.key == " " and event.target_is_self {
      event.prevent_default()
      if not event.repeat { moves.press() }
    } else if @listener.press(event, help.commands) is some(command) {
      help.run(command)
    }
  }

  <main class="game light" on.keydown={press_key(event)}>
    if not trial.is_testing_link {
      <Masthead/>
      <RequestCard/>
      <Stage/>
      <Controls/>
      <FieldGuide/>
    }
    <tooltips.Tooltips/>
    <toasts.ToastList/>
    match overlay.shown {
      :portrait(id, portrait) => <PortraitDialog id={id} portrait={portrait}/>
      :album => <AlbumDialog/>
      :studio => <StudioDialog/>
      :help => <help.HelpDialog/>
      :trial(_) => <trial.TrialDialog/>
      none => {}
    }
  </main>
}

view Masthead() {
  <header class="masthead">
    <h1>"A Crown of Butterflies"</h1>
    // As with the buttons under the picture, a click leaves the focus where it was.
    <nav on.mousedown.prevent={}>
      <button class="ghost stacked" on.click={overlay.show(:album)}>
        <Icon name={icons.images}/>"Album"
      </button>
      <button class="ghost stacked" on.click={overlay.show(:studio)}>
        <Icon name={icons.palette}/>"Studio"
      </button>
      <button
        class="ghost icon"
        aria-label="Sound"
        data-tip="Sound"
        aria-pressed={chimes.is_on}
        on.click={chimes.toggle()}
      >
        <Icon name={if chimes.is_on { icons.volume_2 } else { icons.volume_x }}/>
      </button>
      <button
        class="ghost icon"
        aria-label="How to play"
        data-tip="How to play"
        data-tip-keys="?"
        on.click={overlay.show(:help)}
      >
        <Icon name={icons.circle_help}/>
      </button>
    </nav>
  </header>
}
