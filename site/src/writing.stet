// The edits to a written chord's notes, which its panel and the pointer share.
import widgets/toasts
import ./chord { written_name }
import ./editing
import ./paper { Pitch }
import ./studio
import ./written { Semitone, Written, moved, with_note, without_note }

pub fn add_note(id: u8, pitch: Semitone) {
  notes = studio.kept.written(id) else return
  if notes.has(pitch) {
    return toasts.show("{written_name(pitch)} is in this chord already.")
  }

  added = with_note(notes, pitch)
    else return toasts.show("A written chord holds eight notes. Remove one to make room.")

  rewrite(id, added)
}

pub fn remove_note(id: u8, pitch: Pitch) {
  left = without_note(studio.kept.written(id) else return, pitch) else return toasts.show(
    "A written chord needs at least one note. Move this one, or remove the chord."
  )

  rewrite(id, left)
}

// A click on the line removes the note that's there, or else adds one.
pub fn toggle_note(id: u8, pitch: Semitone) {
  notes = studio.kept.written(id) else return
  if notes.has(pitch) { remove_note(id, pitch) } else { add_note(id, pitch) }
}

pub fn move_note(id: u8, from: Pitch, to: Semitone) {
  rewrite(id, moved(studio.kept.written(id) else return, from, to))
}

fn rewrite(id: u8, notes: Written) {
  studio.change(it => it.set_written(id, copy notes))
  editing.show_marker(id)
}
