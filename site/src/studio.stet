// The score that's open, its history, and what's selected in it.
import storage
import extra/undo
import ./crossings
import ./examples { Example }
import ./fan { Silk }
import ./gesture { Gesture }
import ./score { Score }
import ./weave { weave }

pub type Selection = nothing | fan(Silk) | marker(u8)

// Undo would erase another tab's work, so its changes clear the history.
live stored = storage.slot("score", Example.daybreak.score(), on.outside_change: @history.clear())
var history = undo.History<Score>.new(max_steps: 200)

// The name of the run of small changes that the last one was part of.
var run: Text? = none

pub var gesture: Gesture? = none
pub var selection = Selection.nothing

pub live kept = @stored.value
pub live score = if @gesture is some(gesture) { gesture.applied_to(@kept) } else { @kept }
pub live threads = weave(@score)
pub live bells = crossings.bells(@score, @threads)

pub live selected_fan = if @selection is :fan(silk) { @score.fan(silk) } else { none }
pub live selected_marker = if @selection is :marker(id) { @score.marker(id) } else { none }
pub live can_undo = @history.can_undo()
pub live can_redo = @history.can_redo()

// Makes a change that can be undone. Changes in a row that name the same `run`, such as a slider's,
// are undone together.
pub fn change(make_change: fn(edit Score), run: Str? = none) {
  var changed = copy @kept
  make_change(edit changed)
  if changed == @kept { return }
  if run is none or run != @run { @history.record(@kept) }
  @run = run
  @stored.set(changed)
}

pub fn end_run() { @run = none }

pub fn undo() {
  var earlier = copy @kept
  if @history.undo(edit earlier) { restore(earlier) }
}

pub fn redo() {
  var later = copy @kept
  if @history.redo(edit later) { restore(later) }
}

fn restore(score: Score) {
  end_run()
  @stored.set(score)
}

pub fn select(selection: Selection) {
  end_run()
  @selection = selection
}

pub fn preview(gesture: Gesture?) { @gesture = gesture }

pub fn finish_gesture() {
  finished = @gesture.take() else return
  change(it => it = finished.applied_to(it))
}
