// Why each change that the chords make is progress.
part of settle

proof fn a_turn_is_progress(after: [Thread], before: [Thread], marker: Marker, markers: [Marker]) {
  require are_at_different_times(markers)
    and are_pinned_only_to(before, markers)
    and markers.has(marker)
  require is_revoicing(after, before, marker) and is_a_gain(after, before, marker)
  claim is_progress(after, before, markers)

  revoicing_keeps_the_threads(after, before, marker)
  prove every other in markers { note_count(after, other) >= note_count(before, other) } by {
    if other != marker {
      prove every note in other.notes() {
        if is_sounded(before, other, note) { is_sounded(after, other, note) }
      }
    }
  }

  notes_add_up(after, before, marker, markers)
}

proof fn supplying_is_progress(
  after: [Thread],
  before: [Thread],
  marker: Marker,
  markers: [Marker],
) {
  require are_pinned_only_to(before, markers) and markers.has(marker)
  require has_only_added(after, before, marker) and has_silenced_nothing(after, before)
  require note_count(after, marker) > note_count(before, marker)
  claim is_progress(after, before, markers)

  notes_add_up(after, before, marker, markers)
}

proof fn letting_go_is_progress(after: [Thread], before: [Thread], markers: [Marker]) {
  require are_pinned_only_to(before, markers)
  require has_only_let_go(after, before) and has_silenced_nothing(after, before)
  require total_strain(after) < total_strain(before)
  claim is_progress(after, before, markers)

  if markers.size > 0 { notes_add_up(after, before, markers[0], markers) }
}

proof fn calling_in_is_progress(
  after: [Thread],
  before: [Thread],
  tutti: Marker,
  markers: [Marker],
) {
  require are_pinned_only_to(before, markers) and markers.has(tutti)
  require has_only_added(after, before, tutti) and has_silenced_nothing(after, before)
  require total_strain(after) < total_strain(before)
  claim is_progress(after, before, markers)

  prove every other in markers { note_count(after, other) >= note_count(before, other) }

  notes_add_up(after, before, tutti, markers)
}

proof fn standing_in_is_progress(after: [Thread], before: [Thread], markers: [Marker]) {
  require has_gained_by_stand_ins(after, before, markers)
  claim is_progress(after, before, markers)
}

proof fn notes_add_up(after: [Thread], before: [Thread], marker: Marker, markers: [Marker]) {
  require every other in markers { note_count(after, other) >= note_count(before, other) }
  claim missing_notes(after, markers) <= missing_notes(before, markers)
  claim if markers.has(marker) and note_count(after, marker) > note_count(before, marker) {
    missing_notes(after, markers) < missing_notes(before, markers)
  }

  if markers.size > 0 {
    notes_add_up(after, before, marker, markers[..markers.size - 1])
  }
}
