# Threads That Slide in Pitch

Stretch fans of straight threads across a score, and hear each one as a sliding string. Time runs
across and pitch runs up. Pin a chord at any moment, and the threads tilt just enough to pass
through its notes. The idea comes from the ruled surfaces of Xenakis's *Metastaseis*.

It's a web page that synthesizes its own sound, written in Stet. **Stet's pages are experimental,**
and this one has been tried only in Chromium.

    stet run --watch       # serves it at http://127.0.0.1:8080 (needs Node 22.15 or later)
    stet prove             # proves the claims
    stet test --scripts    # runs the tests, many of them in Chromium
    stet release           # writes the site to site/dist

## Using it

- **Drag two lines** on the paper to make a fan. Click a fan to move its grips, twist it, or choose
  how many threads it has and who plays them.
- **Click in the strip above the paper** to pin a chord, and drag its flag to move it. Its *pull*
  says how many threads it gathers: Light keeps a fan's curve, and Full takes all that it can.
- **Add chord** chooses a moment that threads pass, whenever there's room for a marker at one.
- **Press Play** or Space, and edit while it plays. Drag along the ruler to hold any moment.
- Crossings ring tiny bells, and a chord's notes ring on after it. Both can be turned off.
- The score is saved in the browser. **Copy link** shares it, and **Save sound** makes a WAV file.
  Opening someone's link doesn't replace your own score unless you keep theirs.

A score has up to 8 fans of 2 to 48 threads, and up to 12 chords, between C2 and C7.

## How chords get their threads

- A thread with one pin turns about its farther end, and one with two is the line through both.
  Its *tilt* is how far its two ends have moved in all.
- A chord's notes count in every octave. A marker sounds as many of its different notes as its
  threads can reach, and among the ways to do that it takes one with the least tilt.
- Where more than two markers cross a thread, they share the threads out, from left to right.
  Then they take turns at voicing again until none can do better by itself. That isn't always the
  least tilt for the whole score, which might need two chords to change at once.
- **A chord's missing note comes before any spare pin,** whichever chord is first and whatever their
  pulls. A pin is *spare* when another thread sounds the same note of that chord, in any octave. If
  a passing thread could sound a missing note by giving up one or both of its pins, and those are
  spare, then the thread that adds the least tilt does so. The chords then take their turns again.
- Missing notes are supplied one at a time, from left to right. One that no single thread can
  supply in that way stays missing, even if another sharing of the whole score would sound it. A
  chord that's still incomplete may trade one of its notes for another that takes less tilt, but it
  never ends up with fewer.
- A thread is left free if it would have to tilt by more than an octave, or leave the paper.
- A thread meets its note only for an instant. So as a chord passes, its threads swell and the
  others draw back, without falling silent.

## The rules, and how they're kept

**Proved,** for every score. These are claims on the `Thread` type in `thread.stet`, and on `weave`,
`supply` and `open_time`.

- Every thread is one straight line, which starts and ends at the times that its fan gave it.
- At each marker that it's bound to, a thread passes within a cent of a note of that chord.
- No thread is bound to more than two markers, or to one that isn't in the score.
- Chords never add or remove a thread. A thread with no pin is exactly where it was drawn, and no
  thread's tilt is more than an octave.
- No chord lacks a note that a passing thread could sound by giving up only spare pins.
- Supplying a note never silences another, in any chord.
- The moment chosen for Add chord is one that threads pass, if there's room for a marker at any.

The proofs are about calls that return. The claim about spare pins relies on the code to say which
notes a thread can reach and which pins are spare, so it would hold even if no thread were ever
pinned. That's why the first two items below matter too.

**Only tested.**

- That markers do take their threads, that each chord is as complete as they allow, and that its
  tilt is the least. Voicings are compared with a search of all of them, on generated cases.
- That no spare pin or reachable note is overlooked, and that a missing note is supplied for the
  least added tilt. Both are compared with a plain search, on generated crowded scores.
- That scores with no note to supply keep their threads where they've always been, for the examples
  and two large scores.
- That each kind of chord has the right notes, and that a fan's threads are evenly spaced.
- That a thread *sounds* as one unbroken slide. A test measures the pitch of every cycle that the
  synthesizer makes for one, and others measure the notes of a held chord and of the bells.
- That the picture, the figures and the saved file match the score, and that dragging, undo, saving
  and links work, even when a gesture is interrupted.
- That sound reaches the speakers: `test/hear.py` listens to the built page in Chromium.

The sound has been measured, but nobody has yet judged it by ear.

## The code

It's all in `site/src`.

| Part | Files |
|-|-|
| The rules, with no vars or views | `paper`, `chord`, `slide`, `fan`, `thread`, `score`, `voicing`, `spare`, `weave`, `crossings`, `summary`, `gesture`, `transport`, `suggest`, `link` |
| The synthesizer, which is plain code too | `audio/` |
| The state, and what changes it | `studio`, `editing`, `pointer`, `player`, `speaker`, `sharing`, `keys` |
| The views, with their styles beside them | `app` and the rest |

It uses Stet's look, icons, menus, tooltips, toasts, shortcuts and extra/undo. It leaves out
extra/zoomable and extra/gestures, which pan and zoom, because a drag here draws and the whole score
is always in view. It leaves out extra/panes because the side panel has nothing to gain from more
room. Rows of choices are its own buttons, since the look's `segmented` has only one row.
