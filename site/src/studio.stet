// The score that's open, its history, and what's selected in it.
import router
import storage
import extra/undo
import ./crossings
import ./examples { Example }
import ./fan { Silk }
import ./gesture { Gesture }
import ./link
import ./score { Score }
import ./shelf { Shelf, is_own_work }
import ./weaving/weave { weave }

pub type Selection = nothing | fan(Silk) | marker(u8)

// Undo would erase another tab's work, so its changes clear the history.
live stored = storage.slot("score", Example.daybreak.score(), on.outside_change: forget(:own))
live shelf = storage.slot("shelf", Shelf {})

// One's own score has a history, and a shared one has another.
type Owner = own | shared
var histories = List.filled(Owner.all.size, undo.History<Score>.new(max_steps: 200))

// A score that came in a link. Its edits are saved in the address, so that it can't replace
// someone's own work unless they ask.
var visited: Score? = none

// The name of the run of small changes that the last one was part of.
var run: Text? = none

pub var gesture: Gesture? = none
pub var selection = Selection.nothing

pub live is_visiting = @visited is not none
live owner = if @is_visiting { Owner.shared } else { Owner.own }

// `kept` is the score without the gesture that's under way, and `score` is with it.
pub live kept = @visited else @stored.value
pub live score = with_gesture(@kept, @gesture)
pub live threads = weave(@score)
pub live bells = crossings.bells(@score, @threads)

pub live selected_fan = if @selection is :fan(silk) { @score.fan(silk) } else { none }
pub live selected_marker = if @selection is :marker(id) { @score.marker(id) } else { none }
pub live shelved = @shelf.value.scores
pub live can_undo = @histories[Int(@owner)].can_undo()
pub live can_redo = @histories[Int(@owner)].can_redo()

// Makes a change that can be undone. Changes in a row that name the same `run`, such as a slider's,
// are undone together.
pub fn change(make_change: fn(edit Score), run: Str? = none) {
  var changed = copy @kept
  make_change(edit changed)
  if changed == @kept { return }
  if run is none or run != @run { @histories[Int(@owner)].record(@kept) }
  @run = run
  put(changed)
}

// Changes the whole of one's own score, and first closes any shared one. Returns true if the old
// score was someone's work, and so was shelved.
pub fn replace_with(score: Score) -> Bool {
  _ = visit(none)
  replaced = copy @kept
  is_shelved = replaced != score and is_own_work(replaced)
  if is_shelved { @shelf.change(it => it.put(replaced)) }
  change(it => it = copy score)
  is_shelved
}

fn put(score: Score) {
  if @is_visiting {
    @visited = score
    router.replace("#{link.to_code(score)}")
  } else {
    @stored.set(score)
  }
}

pub fn end_run() { @run = none }

fn forget(whose: Owner) {
  end_run()
  @histories[Int(whose)].clear()
}

pub fn undo() {
  var earlier = copy @kept
  if @histories[Int(@owner)].undo(edit earlier) { restore(earlier) }
}

pub fn redo() {
  var later = copy @kept
  if @histories[Int(@owner)].redo(edit later) { restore(later) }
}

fn restore(score: Score) {
  end_run()
  put(score)
}

// Opens a shared score, or one's own for none. Returns false if that's open already.
pub fn visit(score: Score?) -> Bool {
  if score == @visited { return false }
  @visited = score
  forget(:shared)
  select(:nothing)
  true
}

pub fn keep_visited() {
  adopted = copy @kept
  _ = replace_with(adopted)
}

pub fn select(selection: Selection) {
  if selection != @selection { end_run() }
  @selection = selection
}

pub fn preview(gesture: Gesture?) { @gesture = gesture }

pub fn finish_gesture() {
  finished = @gesture.take() else return
  change(it => finished.apply(edit it))
}

fn with_gesture(take base: Score, pending: Gesture?) -> Score {
  if pending is some(it) { it.apply(edit base) }
  base
}
