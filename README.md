# Threads That Slide in Pitch

This is a web page for composing with sliding sounds. You stretch fans of straight threads across a
score, where time runs across and pitch runs up, and you hear each thread as one steady slide. Place
a chord at any moment, and the threads move just enough to pass through its notes. The idea comes
from the ruled surfaces of Xenakis's *Metastaseis*.

The page synthesizes its own sound, and is written in Stet. **Stet's pages are experimental,** and
this one has been tried only in Chromium. To run it, you need Stet, and Node 22.15 or later.

    stet run --watch       # serves it at http://127.0.0.1:8080
    stet prove             # proves the claims
    stet test --scripts    # runs the tests, many of them in Chromium
    stet release           # writes the site to site/dist

## A first piece

1. Press **Blank paper**, and then **Add fan**. A gold fan of 24 threads appears.
2. Press **Add chord**. D minor is placed at 10.0 s, and you hear it for a moment. It *pins* the
   threads, which means that it holds each to one of its notes. How far a thread's two ends have to
   move for that, in all, is its *tilt*.
3. Read the panel. It counts the threads on each note as D ×4, F ×7 and A ×13, and says "It pins 24
   of 24 threads here. Their tilt averages 1.4 semitones."
4. Press **Play**, and hear the threads slide into the chord and out again.
5. Press **Save sound**, and the browser saves the piece as `threads.wav`.

## The words that the rules use

- A **guide** is one of the two lines between which a fan's threads are stretched.
- A **named** chord has a root and a kind, and its notes count in every octave. A **written** chord
  lists its notes, and each counts only in its own octave. The rules hold for both, and between them.
- A note is **sounded** if a thread is pinned to it, however loud that comes out, and **missing** if
  none is. A chord's **voicing** is which of its threads is on which note.
- A pin is **spare** if another thread sounds the same note of that chord.
- A note is within a thread's **reach** if some straight line through the note, and through any other
  pin that the thread keeps, stays on the paper and takes no more than an octave of tilt. A thread
  has no reach in a chord that it doesn't pass, or that leaves its fan out.
- A pin **costs** the tilt that its thread would lose by giving it up, and keeping any other pin.
- A chord's **pull** is how much tilt it will add to catch a thread. That's 40 cents at Light, which
  keeps a fan's curve, 110 at Firm and 1,200 at Full. A **Tutti** is a chord whose pull has no limit.
- A **cent** is 1/100 of a semitone, and a **tick** is 1/30,000 of the score.

## What is proved

These rules are proved for every score.

**Fans and threads**

- A fan has as many threads as it asks for, and chords never add or remove one. Each joins evenly
  spaced marks on the guides, to within a tick and a cent, and the outermost join the guides' ends.
  If its marks are under 200 ticks apart, it would be a click, so it keeps their pitches and is
  lengthened to 200 ticks. That can take it past a guide, by up to 0.8 s in a 120 s score.
- Every thread is one straight line, which starts and ends at the times that its fan gave it.
- A thread has at most two pins, each on a chord of the score that doesn't leave its fan out. At each,
  it passes within a cent of a note of that chord.
- A thread with no pin is exactly where it was drawn, and no tilt is more than an octave.
- A thread with one pin turns about its farther end. If that would take its nearer end off the paper,
  that end stops at the edge, and the farther end moves as far as is needed. No line on the paper
  through that pin has less tilt, to within 2 cents.
- A thread that has a pin to give is never refused a note within its reach. Here and below, a tilt
  from 1,198 cents to an octave may count as in reach or out of it, depending on the rounding.

**Chords**

- Of the threads that have a pin to give, a chord has every one that its pull could catch. At Full or
  Tutti, that's every one with a note in reach. At any pull, it sounds each note that they could reach.
- No other voicing of a chord sounds more of its notes, or as many with less tilt. That covers moving
  its threads among its notes and pinning further ones, with the other chords as they are. It doesn't
  cover letting a thread go, or swapping it for another.
- **A missing note comes before any spare pin,** even a Tutti's. No chord lacks a note that a thread
  could sound by giving up only spare pins, and supplying a note silences no other. The search for a
  supplier finds the one that costs the Tuttis the fewest pins, and then adds the least tilt.
- **A Tutti has first call on the threads,** wherever it stands. It has every thread of its fans that
  could reach one of its notes, unless that thread would have to give up or move another Tutti's pin,
  or the only pin on a note of another chord.
- **No chord keeps a spare pin that costs more than its pull,** and no thread keeps two that together
  cost more than their two pulls. Letting go never silences a note, whatever its only pin costs.
- No chord ends with fewer notes than it had once the threads were shared out.
- Weaving, which is working out where the threads lie, comes to an end. The proof doesn't say how soon.
- Just the missing notes are given a reason, and it's the first of these that's true: no thread of the
  chord's fans passes; none could reach it, even with no other pin; or each that could is the only
  one on another note.

**Editing**

- Add chord chooses a moment that threads pass, if there's room for a chord at any.
- A new chord is named and has every fan. A new fan plays in every chord, even in a removed one's colour.
- Adding or removing a written note changes no other, and is refused only for a ninth or the last.
  Moving one to a free semitone changes no other, and no move merges two.
- On paper of any size, the places for the names beside a chord never overlap or run off its sides. A
  name is left out only if every column is taken at its height.

**Bells and voices**

- Each bell lies on two threads that cross, to within a tick and a cent. They cross if, over the time
  that they share, one goes from at least 2 cents above the other to at least 2 below.
- The score is cut into equal spells, as many as the Bells setting allows, and each spell that has a
  crossing has exactly one bell. The bells in the music are those bells.
- The music has one part for each thread, with that thread's slide, its fan's players and a voice of
  its own. While the playhead is playing or held, each part under it has its voice set to the pitch
  that its slide has reached, and no other voice is asked to play.

The proofs take the tables of chords and pulls as given, and don't compare one pull with another.
They stop at the lists of threads, bells and parts, and say nothing of what's drawn or how loud it is.
They're about calls that return, and `stet prove` takes two helpers to return: `cost` and `spell_of`.

## What is only tested

Everything under "The other rules", below, is only tested. So are these.

- Nothing panics. The compiler's guards catch a bad index or an overflow at run time.
- The picture, the panel, the names and the saved file match the score. The music is made from the
  same threads and bells as the picture, which is checked after every event of every page test.
- Each kind of chord has the right notes.
- A thread *sounds* as one unbroken slide. A test measures the pitch of every cycle of one, and others
  measure held chords and bells. `test/hear.py` listens to the built page at the speakers.
- Dragging, Undo, saving and links work, even when a gesture is interrupted.
- Saved scores keep their threads from one version to the next, which depends on how a library's
  solver breaks ties. That's recorded for the examples, two large scores and 503 generated ones.

Voicings, spare pins and a Tutti's threads are also compared with plain searches, on generated scores.
Loudness is measured in the hall with the ears mixed, on chosen scores and 100 generated ones for each
rule. There a chord's notes have to be within 6 dB of each other, one that pins every thread has to
swell by 2 dB, no other may drop by over 1 dB, and nothing may clip. Nobody has yet judged it by ear.

## The other rules

### Drawing and playing

- A score has up to 8 fans of 2 to 48 threads, and up to 12 chords, between C2 and C7.
- Dragging two guides on the paper makes a fan. Click a fan to move its grips, twist it, or choose how
  many threads it has and who plays them. Opening another score, in any way, drops a half-drawn fan.
- A click in the strip above the paper places a chord, which is Full at first. Drag its flag to move
  it. A flag flies higher if it's under 2,600 ticks after one that doesn't. A Tutti's flag is square,
  with a double border, and a screen reader says "Tutti" after its name.
- A selected chord's notes are named beside its line, on each side in turn, or else in the nearest
  free column. The smallest paper has room for all of a written chord's names.
- Play or Space plays the score, from the start if it's at the very end, and you can edit meanwhile.
  Dragging along the ruler holds any moment. Unless it's playing, editing a chord holds that briefly.
- The arrow keys move a grip or a flag by 250 ticks or a semitone, and the playhead by 1,000 ticks. A
  flag hops over its neighbour, and Enter on a flag or the playhead holds that moment. Delete or
  Backspace removes what's selected. No plain key edits the score while the Examples menu is open.
- In any window from 320 by 320 up, every control and the paper can be used. The panel is under the
  paper on an upright phone, and beside it otherwise. If the window is too low, the page scrolls.

### Written chords, and who plays a chord

- A written chord has one to eight different semitones, which is checked whenever one is made or read.
  Its flag gives the lowest and the number of others, as in "F3 +3". A missing note is drawn hollow.
- Switching to Written starts from the pitches that the chord's threads are on. Of more than eight, it
  keeps the lowest of each note name, and then the lowest of the rest. With none, it takes the root in
  octave 4, and the other notes within the octave above that. Switching back to Named restores the
  root and kind, and forgets the written notes.
- While a written chord is selected, click its line to add the nearest semitone, click a note to remove
  it, or drag a note to the nearest free semitone. A drag from elsewhere on the line draws a guide.
- The panel makes the same edits exactly, and its arrows hop a note over its neighbours. With the focus
  on a note there, Up and Down move it, and Delete or Backspace removes it and not the chord. Each
  press is one step of Undo.
- Any chord can **leave out** any of the fans. It takes no share of their threads from other chords,
  and doesn't count them. They neither swell nor draw back as it passes.

### The steps of weaving

1. **Stretching.** The fans are stretched into threads.
2. **Sharing out.** The chords take their first threads from left to right. Where more than two cross
   a thread, each leaves the later ones their share. The Tuttis go first, as if they were alone, and
   the other chords share what's left. They never cost a Tutti one of its notes.
3. **Turns.** The chords take turns at voicing again, until none can do better by itself. One that's
   incomplete may trade a note for another that takes less tilt. The usual turn is quick. A thorough
   one has the last word, but never changes a voicing for one that's only as good.
4. **Supplying.** Missing notes are supplied one at a time, from left to right. To keep a Tutti's pin
   and meet another chord too, a thread may move to another of the Tutti's notes.
5. **First call.** Each Tutti calls in threads from other chords' spare pins. They may move in the same
   way, so two close Tuttis gather on the notes that they share. A Tutti's panel counts the threads that
   it could reach but lacks, as needed for other chords' notes or as held by another Tutti.
6. **Letting go.** Costly spare pins go, beginning with the threads that are furthest over their pulls.
   A pin that costs exactly its pull stays, and so does a Tutti's. Any chord may gather a freed thread.
7. **Stand-ins.** If a thread that no Tutti has is needed for a note, and another could sound that note
   by giving up only spare pins and no Tutti's, the other stands in, and a Tutti gets the first.

Whenever a later step changes anything, weaving goes back to the turns, until the chords have **settled**.

### The sound

- Crossings ring tiny bells, two octaves up or as many as put them from C6 to C8, and a chord's sounded
  notes ring on after it. Both can be turned off. Each is struck once whenever the playhead passes it,
  even if the sound is up to a second behind the page. After a longer gap, what was missed stays silent.
- A thread meets its note only for an instant. So as a chord of any pull passes, the threads that it
  pins swell, and the others draw back without falling silent. No chord is a hole in the sound: its
  fans are 6 dB louder than usual if it pins all their threads, and 2 dB louder if it pins hardly any.
- Each pitch of a chord is as strong as the others, so where most of the threads share one, each may
  play more softly than usual. High notes are still softer, and each kind of player has its own tone.
- Threads on one pitch don't cancel each other. Each plays louder or softer, down to a quarter of its
  level, until together they have the power of them all. That evens out slow beats, and moves no pitch.
- The hall cancels no note. For that, most of its echo is a difference between the ears, so it sounds
  much drier through a single speaker.
- Volume doesn't change the saved sound, and is at 80 again after a reload.

### Your score, and other people's

- Your score is saved in the browser, but Undo is forgotten at a reload. So when Blank paper, anything
  under Examples or a shared score replaces your work, Examples keeps it, among the last ten.
- **Copy link** shares a score. **Someone else's score never displaces yours,** or reaches Examples,
  unless you press Keep it. Until then it has its own Undo, and your changes to it are saved only in
  the page's address, where a reload finds them.
- Back to mine leaves a link, and so do Blank paper and everything under Examples, before they replace
  your own score. The browser's Back then returns to the shared score. After Keep it, it doesn't.
- A link is refused as damaged if its written notes break their rule, or if a chord leaves out a fan
  that isn't there.

## Limits

- Now and then a Tutti does worse than it might. Each of these scores is 30 s long, with one fan of
  level threads from C3 to C5, and its other chords are Full.
  - **It can miss a stand-in.** Over 24 threads, put C minor at 7 s, a Tutti D minor at 15 s, F major
    at 16 s and E major at 19 s. The Tutti has D ×7, F ×7 and A ×8, which is 22 of 24 where 23 could be
    had. Its panel says "2 threads are within reach, but needed for other chords' notes."
  - **It can cost another chord a note.** Over 6 threads, put B♭ major at 8 s, E major at 11 s, B major
    at 13 s and F major at 16 s, and every note has one thread. Make B♭ major Tutti, and it has F ×3,
    while B major loses its B and F major its C.
  - **It can get fewer threads than Full would.** Over 6 threads, put B major at 7 s, D major at 22 s,
    and A minor at 25 and 26 s. B major pins 4 at Full, and 3 at Tutti.
- Weaving doesn't find the best sharing for the whole score, which might need two chords to change at
  once, or a chain of stand-ins. A note that no single thread can supply stays missing.
- Back, like a reload, may miss the last of a burst of edits to a shared score.
- On a phone, close flags can cover each other.
- A note can dip for a moment, where threads slide through it in opposite phases, or it meets a strong
  harmonic of a lower note. Of 2,500 generated chords, many of them across several octaves, 16 had a
  note more than 6 dB under their middling one as they passed, and the worst was 9 dB under.
- Each move of a drag weaves the whole score again. With 384 threads and twelve chords, that took 25 to
  60 ms in Chromium with no GPU, drawing included. Saving the sound of the largest score takes about
  12 s. No test holds the page to those times.

## The code

It's all in `site/src`, and a file's tests are beside it.

| Part | Files |
|-|-|
| The rules, with no vars or views | `paper`, `chord`, `written`, `slide`, `fan`, `thread`, `score`, `crossings`, `gesture`, `transport`, `suggest`, `link`, `shelf`, `names`, and `report` for the panel's sentences |
| Weaving, with a file for each step | `weaving/`, beginning at `weave` |
| The longer proofs | `proofs/` and `weaving/proofs/` |
| The synthesizer, which is plain code too | `audio/` |
| The state, and what changes it | `studio`, `editing`, `writing`, `pointer`, `player`, `speaker`, `sharing`, `keys`, and `ownership` for whose score is open |
| The views, with their styles beside them | `app` and the rest |
| The tests' helpers | `samples`, `opening`, `reading`, `weaving/woven`, `weaving/plain_model`, `audio/listening` |

It uses Stet's look, icons, menus, tooltips, toasts, shortcuts and extra/undo. It leaves out
extra/zoomable and extra/gestures, which pan and zoom, because a drag here draws and the whole score
is always in view. It leaves out extra/panes because the side panel has nothing to gain from more
room. Rows of choices are its own buttons, since the look's `segmented` has only one row. A note
to add is picked from the browser's own select and not a combobox, since that needs no typing on a
phone. The list of notes isn't extra/data_table, since it has no columns to sort or filter.
