// A written chord's notes in its panel. A semitone is too small on the paper for a finger, and a
// keyboard can't point, so here each edit can be made exactly.
import icons { Icon }
import ./chord { Note, written_name }
import ./note_count { NoteCount }
import ./studio
import ./writing
import ./written { Direction, Semitone, Written, every_semitone, middle_c, next_free }

pub view NoteList(id: u8, pitches: Written, counts: [(Note, Int)]) {
  <ul class="notes" aria-label="Threads on each note">
    for (note, count) in counts key note {
      pitch = pitches.get(note) else continue
      name = written_name(pitch)
      <li on.keydown={press(event, id, note)}>
        <NoteCount name={name} count={count}/>
        <RowButton
          id="down-{note}"
          label="Lower {name}"
          icon={icons.arrow_down}
          on.click={step(id, note, :down)}
        />
        <RowButton
          id="up-{note}"
          label="Raise {name}"
          icon={icons.arrow_up}
          on.click={step(id, note, :up)}
        />
        <RowButton
          id="remove-{note}"
          label="Remove {name}"
          icon={icons.x}
          on.click={remove(id, note)}
        />
      </li>
    }
  </ul>
  <NoteAdder id={id}/>
  <p class="hint muted">"Or click its line to add a note, click one to remove it, or drag one."</p>
}

// It has no tooltip, which would cover the next row.
view RowButton(label: Str, icon: icons.Drawing, ...button) {
  <button class="ghost icon" aria-label={label} ...><Icon name={icon}/></button>
}

view NoteAdder(id: u8) {
  var pitch: Semitone = middle_c

  <div class="adder">
    <select aria-label="Note to add" value={edit @pitch}>
      for choice in every_semitone { <option value={choice}>{written_name(choice)}</option> }
    </select>
    <button on.click={writing.add_note(id, @pitch)}><Icon name={icons.plus}/>"Add note"</button>
  </div>
}

fn press(event: KeyEvent, id: u8, note: Note) {
  match event.key {
    "ArrowUp" => step(id, note, :up)
    "ArrowDown" => step(id, note, :down)
    "Delete" | "Backspace" => if not event.repeat { remove(id, note) }
    else => return
  }

  // Anywhere else, Delete would remove the whole chord.
  event.stop_propagation()
  event.prevent_default()
}

// A note that hops over another changes rows, so the focus goes with it.
fn step(id: u8, note: Note, direction: Direction) {
  pitches = studio.kept.written(id) else return
  from = pitches.get(note) else return
  to = next_free(pitches, from, direction) else return
  writing.move_note(id, from, to)
  Window.focus("{direction.name}-{pitches.count(it => it != from and it < to)}")
}

fn remove(id: u8, note: Note) {
  pitches = studio.kept.written(id) else return
  writing.remove_note(id, pitches.get(note) else return)
  if note > 0 and note == pitches.size - 1 { Window.focus("remove-{note - 1}") }
}
