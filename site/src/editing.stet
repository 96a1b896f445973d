// The edits that buttons and keys make.
import widgets/toasts
import ./fan { Fan, Guide }
import ./paper { Point }
import ./player
import ./pointer
import ./score { Score }
import ./studio
import ./suggest { next_chord, open_time }

// Adds a ready-made fan, for someone who can't or won't drag. Each silk has its own place.
pub fn add_fan() {
  silk = studio.kept.free_silk() else return say_no_more_fans()
  (time, pitch) = (1000 + Int(silk) * 1700, 4000 + Int(silk) % 3 * 700)
  fan = Fan {
    silk,
    first: Guide { from: Point.nearest(time, pitch + 3600), to: Point.nearest(time + 7000, pitch) },
    second: Guide {
      from: Point.nearest(time + 9000, pitch),
      to: Point.nearest(time + 16_000, pitch + 3600),
    },
    count: pointer.first_count,
  }

  pointer.cancel()
  studio.change(it => it.put_fan(fan))
  studio.select(:fan(silk))
}

pub fn change_fan(make_change: fn(edit Fan), run: Str? = none) {
  var fan = studio.kept.fan(studio.selected_fan?.silk else return) else return
  make_change(edit fan)
  studio.change(it => it.put_fan(fan), run: run)
}

pub fn add_marker() {
  pointer.cancel()
  var score = copy studio.kept
  time = open_time(score, studio.threads)
  marker = score.add_marker(time, next_chord(score)) catch _ { return say_no_more_chords() }
  studio.change(it => it = copy score)
  show_marker(marker.id)
}

// Selects a marker, and lets its chord be heard.
pub fn show_marker(id: u8) {
  studio.select(:marker(id))
  player.audition(studio.selected_marker?.time else return)
}

pub fn remove_selected() {
  pointer.cancel()
  match studio.selection {
    :fan(silk) => studio.change(it => it.remove_fan(silk))
    :marker(id) => studio.change(it => it.remove_marker(id))
    :nothing => {}
  }

  studio.select(:nothing)
}

// A drag or a half-drawn fan is newer than anything in the history, so it's the first to be undone.
pub fn undo() {
  if pointer.is_busy { pointer.cancel() } else { studio.undo() }
}

pub fn redo() {
  pointer.cancel()
  studio.redo()
}

pub fn start_from(score: Score) {
  pointer.cancel()
  player.seek(0.0)
  studio.select(:nothing)
  if studio.replace_own(score) {
    toasts.show("Undo brings back the score that was here. It's also kept under Examples.")
  }
}

pub fn back_to_mine() {
  pointer.cancel()
  studio.leave_link()
}

pub fn say_no_more_fans() {
  toasts.show("A score holds eight fans. Remove one to make room.")
}

pub fn say_no_more_chords() {
  toasts.show("A score holds twelve chords. Remove one to make room.")
}
