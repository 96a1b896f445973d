// The score that's open, its history, and what's selected in it.
import router
import storage
import extra/undo
import ./crossings
import ./examples { Example }
import ./fan { Silk }
import ./gesture { Gesture }
import ./link
import ./score { Score }
import ./shelf { Shelf, is_own_work }
import ./weaving/weave { weave }

part ownership

pub type Selection = nothing | fan(Silk) | marker(u8)

// One's own score has a history, and a shared one has another.
type Owner = own | shared
var histories = List.filled(Owner.all.size, undo.History<Score>.new(max_steps: 200))

// The name of the run of small changes that the last one was part of.
var run: Text? = none

pub var gesture: Gesture? = none
pub var selection = Selection.nothing

live owner = if @is_visiting { Owner.shared } else { Owner.own }

// `kept` is the score without the gesture that's under way, and `score` is with it.
pub live kept = @shared else @own.value
pub live score = with_gesture(@kept, @gesture)
pub live threads = weave(@score)
pub live bells = crossings.bells(@score, @threads)

pub live selected_fan = if @selection is :fan(silk) { @score.fan(silk) } else { none }
pub live selected_marker = if @selection is :marker(id) { @score.marker(id) } else { none }
pub live can_undo = @histories[Int(@owner)].can_undo()
pub live can_redo = @histories[Int(@owner)].can_redo()

// Makes a change that can be undone. Changes in a row that name the same `run`, such as a slider's,
// are undone together.
pub fn change(make_change: fn(edit Score), run: Str? = none) {
  var changed = copy @kept
  make_change(edit changed)
  if changed == @kept { return }
  if run is none or run != @run { @histories[Int(@owner)].record(@kept) }
  @run = run
  put(changed)
}

pub fn end_run() { @run = none }

fn forget(whose: Owner) {
  end_run()
  @histories[Int(whose)].clear()
}

pub fn undo() {
  var earlier = copy @kept
  if @histories[Int(@owner)].undo(edit earlier) { restore(earlier) }
}

pub fn redo() {
  var later = copy @kept
  if @histories[Int(@owner)].redo(edit later) { restore(later) }
}

fn restore(score: Score) {
  end_run()
  put(score)
}

pub fn select(selection: Selection) {
  if selection != @selection { end_run() }
  @selection = selection
}

pub fn preview(gesture: Gesture?) { @gesture = gesture }

pub fn finish_gesture() {
  finished = @gesture.take() else return
  change(it => finished.apply(edit it))
}

fn with_gesture(take base: Score, pending: Gesture?) -> Score {
  if pending is some(it) { it.apply(edit base) }
  base
}
