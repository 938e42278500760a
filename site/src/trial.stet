// A studio crown from a link or the album isn't played until the page has made it by blinks. That
// test is its trial.
import widgets/dialog
import widgets/toasts
import ./background
import ./choosing
import ./commissions { Commission }
import ./link
import ./overlay
import ./words

// While this is so, there's no crown to show yet.
pub live is_testing_link = overlay.shown is :trial(trial) and trial.is_from_link

task hold_trial {
  restart on overlay.shown

  :trial(trial) = overlay.shown else return
  design = trial.design
  if await background.run(() => design.tested()) is some(request) {
    choosing.begin(Commission.from_studio(request, trial.title))
  } else {
    overlay.close()
    refuse_link(words.unlisted(design))
  }
}

task notice_malformed_link {
  if link.opened() is :malformed { refuse_link(words.malformed) }
}

fn refuse_link(why: Str) { toasts.show(why, kind: :warning, duration: 0s) }

// It goes by itself, as soon as the test is over.
pub view TrialDialog() {
  <dialog.AlertDialog class="trial" aria-label="Testing the crown" on.close={}>
    <p class="working"><span class="spinner"></span>"Testing this crown by blinks…"</p>
  </dialog.AlertDialog>
}
