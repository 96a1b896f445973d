// Sends a score out as a link or a sound file, and opens links that come in. ownership.stet has the
// rules for a score that came in that way.
import browser
import router
import worker
import widgets/toasts
import ./audio/recording { record }
import ./editing
import ./link
import ./pointer
import ./score { Score }
import ./speaker
import ./studio

pub action copy_link() {
  skip if running

  address = "{window.location.origin}{window.location.pathname}#{link.to_code(studio.kept)}"
  if await Clipboard.write(address) {
    toasts.show("Copied a link to this score.", kind: :success)
  } else {
    toasts.show("This browser wouldn't copy the link.", kind: :error)
  }
}

pub action save_sound() {
  skip if running

  music = speaker.music
  bytes = await worker.run(() => record(music, 44_100))
    else return toasts.show("The sound couldn't be recorded.", kind: :error)

  Files.download(Files.from_bytes("threads.wav", "audio/wav", bytes))
}

live code = router.fragment()

task open_link {
  restart on @code

  if @code.is_empty() { return open(none) }
  if link.from_code(@code) is some(score) {
    open(score)
  } else {
    toasts.show("That link is damaged, so here is your own score.", kind: :error)
    open(none)
    studio.discard_link()
  }
}

// A drag or a waiting guide belongs to the score that it was begun in.
fn open(score: Score?) {
  if studio.visit(score) { pointer.cancel() }
}

pub view VisitNotice() {
  if studio.is_visiting {
    <div class="visit">
      <p>"A shared score. Keeping it replaces yours."</p>
      <button class="small" on.click={studio.keep_shared()}>"Keep it"</button>
      <button class="small" on.click={editing.back_to_mine()}>"Back to mine"</button>
    </div>
  }
}
