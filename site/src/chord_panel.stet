// The controls for the selected chord marker.
import icons
import ./buttons { ButtonGrid, Choices, IconButton }
import ./chord { Chord, Marker, Note, Pull, Quality, Root }
import ./editing
import ./fan { Silk }
import ./note_count { NoteCount }
import ./note_list { NoteList }
import ./report { explain_lacking, explain_missing, summarize }
import ./studio
import ./weaving/weave { pitches_on }
import ./written { first_written }

pub view ChordPanel(marker: Marker) {
  live summary = summarize(studio.threads, marker)

  <div class="heading">
    <h2>{marker.title()}</h2>
    <span class="muted">"at {studio.score.length.seconds_at(F64(marker.time)).to_fixed(1)} s"</span>
    <IconButton label="Remove chord" icon={icons.trash_2} on.click={editing.remove_selected()}/>
  </div>
  <Choices
    title="Notes"
    labels={["Named", "Written"]}
    chosen={Int(marker.written is not none)}
    on.choose={set_written(marker, value == 1)}
  />
  if marker.written is some(pitches) {
    <NoteList id={marker.id} pitches={pitches.value} counts={@summary.notes}/>
  } else {
    <NamedNotes marker={marker} counts={@summary.notes}/>
  }
  <Choices
    title="Pull on the threads"
    labels={Pull.all.map(pull => pull.label.text())}
    chosen={Int(marker.pull)}
    on.choose={set_pull(marker, Pull.all[value])}
  />
  if not studio.score.fans.is_empty() { <Players marker={marker}/> }
  <div class="report muted" role="status">
    <p class="summary">{@summary.sentence()}</p>
    reasons = explain_lacking(studio.threads, marker) + explain_missing(studio.threads, marker)
    for at, sentence in reasons key at {
      <p class="reason">{sentence}</p>
    }
  </div>
}

view NamedNotes(marker: Marker, counts: [(Note, Int)]) {
  live chord = marker.chord

  <ul class="notes" aria-label="Threads on each note">
    for (note, count) in counts key note {
      <li><NoteCount name={marker.note_name(note)} count={count}/></li>
    }
  </ul>
  <Choices
    title="Root"
    labels={Root.all.map(root => root.label())}
    chosen={Int(@chord.root)}
    columns={6}
    on.choose={set_chord(marker, Chord { ..@chord, root: Root.all[value] })}
  />
  <Choices
    title="Kind"
    labels={Quality.all.map(quality => quality.label.text())}
    chosen={Int(@chord.quality)}
    columns={3}
    on.choose={set_chord(marker, Chord { ..@chord, quality: Quality.all[value] })}
  />
}

view Players(marker: Marker) {
  <ButtonGrid class="players" title="Who plays it" columns={4}>
    for fan in studio.score.fans {
      <button
        class="plain"
        aria-label="{fan.silk.label} plays it"
        aria-pressed={marker.is_played_by(fan.silk)}
        style.--silk={fan.silk.color}
        on.click={set_playing(marker, fan.silk, not marker.is_played_by(fan.silk))}
      >
        {fan.silk.label}
      </button>
    }
  </ButtonGrid>
}

fn set_playing(marker: Marker, silk: Silk, is_playing: Bool) {
  studio.change(it => it.set_playing(marker.id, silk, is_playing))
  editing.show_marker(marker.id)
}

fn set_written(marker: Marker, is_written: Bool) {
  if not is_written {
    studio.change(it => it.set_written(marker.id, none))
  } else if marker.written is none {
    notes = first_written(marker.chord, pitches_on(studio.threads, marker))
    studio.change(it => it.set_written(marker.id, copy notes))
  }

  editing.show_marker(marker.id)
}

fn set_chord(marker: Marker, chord: Chord) {
  studio.change(it => it.set_chord(marker.id, chord))
  editing.show_marker(marker.id)
}

fn set_pull(marker: Marker, pull: Pull) {
  studio.change(it => it.set_pull(marker.id, pull))
  editing.show_marker(marker.id)
}
