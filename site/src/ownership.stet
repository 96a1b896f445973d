// Whose score is open, and where it's saved. Someone else's score never displaces one's own.
//
// One's own score is saved in the browser, and a shared one only in the page's address. No other
// file writes to either. While a link is open, every edit goes to the address, and whatever
// replaces one's own score leaves the link first. So only `keep_shared` makes a shared score one's
// own, and even then the work that it replaces is shelved.
part of studio

// Undo would erase another tab's work, so its changes clear the history.
live own = storage.slot("score", Example.daybreak.score(), on.outside_change: forget(:own))
live shelf = storage.slot("shelf", Shelf {})

// The score that came in a link, with any edits.
var shared: Score? = none

pub live is_visiting = @shared is not none
pub live shelved = @shelf.value.scores

// Saves a change to whichever score is open.
fn put(score: Score) {
  if @is_visiting {
    @shared = score
    router.replace("#{link.to_code(score)}")  // Back shouldn't have to step through each edit.
  } else {
    @own.set(score)
  }
}

// Opens a shared score, or one's own for none. Returns false if that's open already.
pub fn visit(score: Score?) -> Bool {
  if score == @shared { return false }
  @shared = score
  forget(:shared)
  select(:nothing)
  true
}

// Goes back to one's own score. The link has the only copy of the shared one's edits, so it stays
// in the browser's history, where Back finds it.
pub fn leave_link() {
  if visit(none) { router.push("#") }
}

// Goes back to one's own score, and takes the link out of the browser's history. That's for a link
// with nothing to come back to, because it's damaged or its score has been kept.
pub fn discard_link() {
  _ = visit(none)
  router.replace("#")
}

pub fn keep_shared() {
  adopted = copy @kept
  discard_link()
  _ = replace_own(adopted)
}

// Changes the whole of one's own score. Returns true if the old one was someone's work, and so was
// shelved.
pub fn replace_own(score: Score) -> Bool {
  leave_link()
  replaced = copy @own.value
  is_shelved = replaced != score and is_own_work(replaced)
  if is_shelved { @shelf.change(it => it.put(replaced)) }
  change(it => it = copy score)
  is_shelved
}
