# Threads That Slide in Pitch

Stretch fans of straight threads across a score, and hear each one as a sliding string. Time runs
across and pitch runs up. Pin a chord at any moment, and the threads tilt just enough to pass
through its notes. The idea comes from the ruled surfaces of Xenakis's *Metastaseis*.

It's a web page that synthesizes its own sound, written in Stet. **Stet's pages are experimental,**
and this one has been tried only in Chromium.

    stet run --watch       # serves it at http://127.0.0.1:8080 (needs Node 22.15 or later)
    stet prove             # proves the claims
    stet test --scripts    # runs the tests, many of them in Chromium
    stet release           # writes the site to site/dist

## Using it

- **Drag two lines** on the paper to make a fan. Click a fan to move its grips, twist it, or choose
  how many threads it has and who plays them.
- **Click in the strip above the paper** to pin a chord, and drag its flag to move it. Its *pull*
  says how many threads it gathers: Light keeps a fan's curve, Full takes all that it can of its
  share, and Tutti has first call on them all. A new chord is Full.
- **Add chord** chooses a moment that threads pass, whenever there's room for a marker at one.
- **Press Play** or Space, and edit while it plays. At the very end, it plays from the start. Drag
  along the ruler to hold any moment.
- Crossings ring tiny bells, and a chord's notes ring on after it. Both can be turned off.
- The score is saved in the browser. **Copy link** shares it, and **Save sound** makes a WAV file.
- Opening someone's link doesn't replace your own score unless you keep theirs. Until then your
  changes to it are saved only in the page's address, so a reload or Back finds them again.
- With a link open, Blank paper and everything under Examples first leave the link, as Back to mine
  does, and then replace your own score. A shared score never reaches Examples unless you've kept it.
- Opening another score, in any way, drops a half-drawn fan.
- Undo is forgotten at a reload. But when Blank paper, an example or a shared score replaces your
  work, that's kept under **Examples**, which holds the last ten.
- From a keyboard, the arrows move a grip or a flag by 250 ticks or a semitone, and the playhead by
  1,000 ticks. A flag hops over its neighbour, and Enter on a flag or the playhead holds that moment.
  Delete or Backspace removes what's selected, unless the Examples menu is open.
- In any window from 320 by 320 up, every control and the paper can be reached. The panel is under
  the paper on an upright phone, and beside it otherwise. If the window is too low, the page scrolls.
- A selected chord's notes are named beside its line, on each side in turn. A name that would cover
  another, or leave the paper, moves to the nearest free column on either side.

A score has up to 8 fans of 2 to 48 threads, and up to 12 chords, between C2 and C7.
A nearly upright thread is lengthened so that it isn't a click, even past its guide. It can
overshoot by up to 0.8 s in a 120 s score.

## Written chords, and who plays a chord

- A chord is **Named**, by its root and kind, or **Written**, note by note. A new one is Named.
- A written chord has one to eight different notes, on semitones from C2 to C7. A link whose notes
  break that rule is refused as damaged.
- Switching to Written starts from the pitches that the chord's threads are on. Of more than eight,
  it keeps the lowest of each note name, and then the lowest of the rest. With none, it takes the
  root in octave 4, and the other notes within the octave above that. Switching back to Named
  restores the root and kind, and forgets the written notes.
- While a written chord is selected, click its line to add the nearest semitone, click a note to
  remove it, or drag a note by semitones. Its panel does all three exactly, from a keyboard or on a
  phone. A ninth note is refused, and so is removing the last.
- A moved note never merges with another. A drag takes it to the nearest free semitone, and the
  panel's arrows hop it over its neighbours. With the focus on a note in the panel, Up and Down move
  it, and Delete or Backspace removes it and not the chord. Each press is one step of Undo.
- A drag that starts on the line, away from any note, still draws a guide.
- Its flag gives the lowest note and the number of others, as in "F3 +3". A written note with no
  thread is drawn hollow, and doesn't ring.
- Either kind of chord can **leave out** any of the fans. It never pins their threads, takes no share
  of them from other chords, and doesn't count them. They neither swell nor draw back as it passes.
- A new chord has every fan. A new fan plays in every chord, even in a removed fan's colour.
  A link in which a chord leaves out a fan that isn't there is refused as damaged.
- The panel gives each missing note the first reason that's true: no thread of the chord's fans
  passes; none of them could reach it, even with no other pin; or those that could are needed for
  other notes.

## How chords get their threads

- A thread with one pin turns about its farther end. If that would take its nearer end off the
  paper, that end stops at the edge, and the farther end moves as far as is needed to meet the note.
  A thread with two pins is the line through both. Its *tilt* is how far its two ends have moved in
  all.
- A named chord's notes count in every octave, and a written one's only in their own. The rules
  below hold for both kinds, and between them. A chord's threads come only from the fans that play it.
- A marker sounds as many of its different notes as its threads can reach, and among the ways to do
  that it takes one with the least tilt.
- Where more than two markers cross a thread, they share the threads out, from left to right.
  Then they take turns at voicing again until none can do better by itself. That isn't always the
  least tilt for the whole score, which might need two chords to change at once.
- **A chord's missing note comes before any spare pin,** whichever chord is first and whatever their
  pulls. A pin is *spare* when another thread sounds the same note of that chord. If
  a passing thread could sound a missing note by giving up one or both of its pins, and those are
  spare, then it's supplied by the thread that costs the Tuttis the fewest pins, and of those the one
  that adds the least tilt. The chords then take their turns again.
- Missing notes are supplied one at a time, from left to right. One that no single thread can
  supply in that way stays missing, even if another sharing of the whole score would sound it. A
  chord that's still incomplete may trade one of its notes for another that takes less tilt, but it
  never ends up with fewer.
- **A chord lets go of a spare pin that costs more than its pull:** 40 cents at Light, 110 at Firm
  and 1,200 at Full. A pin *costs* the tilt that its thread would lose by giving it up, and keeping
  any other pin on its note. One that costs exactly its pull stays. Two spare pins on one thread
  both go if together they cost more than their two pulls added up.
- A chord never lets go of its only thread on a note, whatever that costs.
- Pins are let go once the chords have settled, beginning with the threads that are furthest over
  their pulls. A thread that's left with no pin is back where it was drawn. The chords then take
  their turns again, and any of them may gather a freed thread.
- A pin is refused if it would tilt the thread by more than an octave, or if the line through it and
  the thread's other pin would leave the paper.

## Tutti

- Any chord can be Tutti, named or written. Its flag is square, with a double border, and a screen
  reader says "Tutti" after its name.
- **A Tutti has first call on the threads,** wherever it stands. It pins every thread of its fans that
  passes it and could reach one of its notes, and the other chords share what's left.
- It goes without such a thread for only two reasons, and its panel says which:
  - The thread is the only one on a note of another chord, and can't reach the Tutti from there.
  - Another Tutti holds the thread, and it can't meet both, or two others hold it. No thread has more
    than two pins, so Tuttis share the threads among themselves from left to right, as Full chords do.
- To keep a Tutti's pin and meet another chord too, a thread may move to another of the Tutti's notes.
  So two Tuttis that are close together gather on the notes that they share.
- **A chord's missing note comes before a Tutti's spare pin.** So over 24 level threads, a Tutti C
  major at 14 s pins 21, and D major at 15 s gets one for each of its notes. In Lament, a Tutti on the
  last chord pins 39 of 40, since one thread has to carry the bass line.
- If a thread that no Tutti has is needed for a note, and another could sound that note by giving up
  only spare pins and no Tutti's, the other stands in. Longer chains of exchanges aren't tried.
- Otherwise it's like Full. It sounds the most notes for the least tilt, swells and rings the same,
  and never lets go of a pin for what it costs.

## How it sounds

- A thread meets its note only for an instant. So as a chord passes, its notes swell, and the threads
  that it leaves free draw back without falling silent.
- **No chord is a hole in the sound.** At its marker, the fans that play it are 6 dB louder than usual
  if it pins all their threads, and 2 dB louder if it pins hardly any.
- **Each pitch of a chord is as strong as the others,** however many threads share it. So where most
  of the threads are on one note, each of those may play more softly than usual. High notes are still
  softer than low ones, and each section has its own tone.
- Threads on one pitch don't cancel each other, at a chord or away from one. Each plays louder or
  softer, down to a quarter of its level, until together they have the power of them all. That evens
  out slow beats too. No thread's pitch is touched.
- The hall cancels no note. For that, most of its echo is a difference between the ears, so it sounds
  much drier through a single speaker.

## Limits

- Now and then a Tutti misses a stand-in, costs another chord a note, or gets fewer threads than Full
  would. REVIEWS.md has a score for each.
- Back, like a reload, may miss the last of a burst of edits to a shared score.
- On a phone, close flags can cover each other.
- A note can still dip for a moment, where threads slide through it in opposite phases, or it meets a
  strong harmonic of a lower note. Of 2,500 generated chords, many of them across several octaves,
  16 had a note more than 6 dB under their middling one as they passed, and the worst was 9 dB under.

## The rules, and how they're kept

### Proved, for every score

**Fans** (`fan`, `stretch`)

- A fan has as many threads as it asks for. Each joins evenly spaced marks on the two guides, to
  within a tick and a cent, and the outermost join the guides' ends. A tick is 1/30,000 of the score.
- The exception is a thread whose marks are under 200 ticks apart, which would be a click. It keeps
  their pitches, and is lengthened to 200 ticks, so its ends can be off the guides.
- A woven score has just its fans' threads. Chords never add or remove one.

**Threads** (`thread`, `slide`)

- Every thread is one straight line, which starts and ends at the times that its fan gave it.
- At each marker that it's bound to, a thread passes within a cent of a note of that chord. If
  the chord is written, that's one of its notes in the written octave.
- No thread is bound to a chord that leaves its fan out.
- No thread is bound to more than two markers, or to one that isn't in the score.
- A thread with no pin is exactly where it was drawn, and no thread's tilt is more than an octave.
- A thread with one pin has the least tilt of any line on the paper through that pin, to within 2
  cents. Its farther end has moved only if its nearer end has stopped at the edge.
- A thread that has a pin to give is never refused a note within its *reach*. That means that some
  straight line through the note, and through the thread's other pin if it has one, stays on the
  paper and tilts by up to 1,198 cents. From there to an octave, it depends on the rounding. A
  thread has no reach in a chord that leaves its fan out.

**Chords** (`weave`, `settle`, `turn`, `spare`, `letting_go`, `tutti`, `missing`), named or written

Here a note is *sounded* when a thread is pinned to it, however loud that comes out.

- A chord has every thread that its pull could catch. At Full or Tutti, that's every thread that has
  a pin to give and a note within reach. At any pull, each note within such a thread's reach is
  sounded.
- A Tutti has every thread that could meet one of its notes, unless the thread would have to give up
  or move another Tutti's pin, or the only pin on a note of another chord.
- No other voicing of a chord sounds more of its notes, or as many with less tilt. That covers every
  way of moving its threads among the notes within their reach and of pinning further ones, with the
  other chords as they are. It doesn't cover letting a thread go, or swapping it for another.
- No chord keeps a spare pin that costs more than its pull, and no thread keeps two that together
  cost more than their two pulls. Letting go silences no note in any chord.
- No chord lacks a note that a passing thread could sound by giving up only spare pins. Supplying
  that note silences no other.
- The search for a thread to supply a note finds the one that costs the Tuttis the fewest pins, and
  then adds the least tilt. Saving a Tutti's pin by moving it to another note is only tested.
- No chord ends with fewer notes than the first sharing of the threads gave it.
- The turns come to an end, and so does all of weaving. The proof doesn't say how soon.
- A note is given a reason for being missing just when no thread sounds it, and it's the first reason
  that's true. If that's the third, each thread that could meet it is the only one on another note.
- The moment chosen for Add chord is one that threads pass, if there's room for a marker at any.

**Editing a chord** (`written`, `score`)

- Adding or removing a written note changes no other, and is refused only for a ninth or the last.
  Moving one to a free semitone changes no other, and no move changes how many there are.
- A new chord is Named and has every fan, and a new fan plays in every chord.

That a written chord has one to eight different semitones is part of its type, and is checked
whenever one is made or read.

**The names beside a chord** (`names`)

- On paper of any size, no two names are given places that overlap, and none is given a place that
  runs off its sides. A name is left out only if every column is taken at its height. That the page
  draws them in those places, at the size that's assumed, is only tested.

**Bells and parts** (`crossings`, `audio/music`, `audio/synth`)

- Each bell lies on two threads that cross, to within a tick and a cent. Threads *cross* if, over the
  time that they share, one goes from at least 2 cents above the other to at least 2 below.
- The score is cut into equal spells, as many as the Bells setting allows, and each spell that has a
  crossing has exactly one bell. The bells in the music are those bells.
- The music has one part for each thread, with that thread's slide and its fan's section, and no two
  parts share a voice. While the playhead is playing or held, each part that's under it has its voice
  set to the pitch that its slide has reached, and no other voice is asked to play.

### Where the proofs stop

- They're about calls that return. That nothing panics is only tested, and the compiler's guards
  catch a bad index or an overflow at run time. `stet prove` lists two helpers that it takes to
  return: `cost` and `spell_of`.
- They stop at the lists of threads, bells and parts, and at the pitch that each voice is told. They
  don't cover the views, the samples, or the live values that pass those lists along.
- They say nothing of loudness.
- They don't say that the sharing is the best for the whole score, or compare one pull with another.
- They take the tables of chords and pulls as given.

### Only tested

- How the threads are first shared out among more than two markers, and so that a chord takes no
  share of a fan that it leaves out.
- That a score with no Tutti has the threads that it had before there were any.
- That other chords never cost a Tutti one of its notes.
- That a thread moves to another of a Tutti's notes when it can then meet a second chord too.
- That a stand-in is found. Now and then one is missed.
- The reasons in a Tutti's panel, and its flag.
- That the threads that swell at a chord are the ones that its panel counts.
- That a chord's notes are within 6 dB of each other, held or played, that one that pins every thread
  swells by 2 dB or more, that no other drops by over 1 dB, and that nothing clips. Those are measured
  in the hall with the ears mixed, on chosen scores and 100 generated ones for each rule.
- That a fan that's left out neither swells nor draws back, and isn't counted in the panel.
- Which notes a chord is first written with, and which semitone a click, a drag or a key means.
- That the costliest spare pins are the first to be let go.
- Which of several equally good voicings is taken, and so that saved scores keep their threads from
  one version to the next. That's recorded for the examples, two large scores and 203 generated ones.
  The ordinary turns use a library's solver, which decides the ties. The proved search runs after
  them, and changes a voicing only if a thread was missed or there's a strictly better one.
- That each kind of chord has the right notes.
- That a thread *sounds* as one unbroken slide. A test measures the pitch of every cycle that the
  synthesizer makes for one, and others measure the notes of a held chord and of the bells.
- That a bell or a ringing chord is struck once each time that the playhead passes it, even if the
  sound is up to a second behind the page. After a longer gap, what was missed stays silent.
- That the picture has each woven thread and bell, and that the music is made from those same ones.
  The second is checked after every event of every page test.
- That the figures and the saved file match the score, and that dragging, undo, saving and links
  work, even when a gesture is interrupted.
- That a half-drawn fan stays out of other scores, that no plain key edits behind the menu, and that
  one press of Play plays.
- That a replaced score can be had back, that a shared one keeps its changes and its own Undo, and
  that it's never saved as yours unless you keep it.
- That every control can be reached in a small window, and that the smallest paper has room for all
  of a written chord's names.
- That sound reaches the speakers: `test/hear.py` listens to the built page in Chromium.

Voicings, spare pins and a Tutti's threads are also compared with plain searches, on generated cases.

Each move of a drag weaves the whole score again. With 384 threads and twelve chords, a move took
this many milliseconds in Chromium with no GPU, drawing included. No test holds it to those times.

| Chords | All Full | All Light | One Tutti | Two to six Tuttis | All Tutti |
|-|-|-|-|-|-|
| Named | 25 | 35 to 50 | 25 to 35 | 25 to 40 | 25 |
| Eight written notes each | 30 | 45 to 50 | 30 to 55 | 40 to 60 | 30 to 35 |

Saving the sound of the largest score takes about 12 s.

The sound has been measured, but nobody has yet judged it by ear.

## The code

It's all in `site/src`.

| Part | Files |
|-|-|
| The rules, with no vars or views | `paper`, `chord`, `written`, `slide`, `fan`, `thread`, `score`, `crossings`, `summary`, `missing`, `gesture`, `transport`, `suggest`, `link`, `shelf`, `names` |
| Weaving, which is rules too | `weave`, `stretch`, `settle`, `quick_turn`, `voicing`, `spare`, `letting_go`, `tutti`, `turn`, `search`, `notes` |
| The longer proofs | `proofs/` |
| The synthesizer, which is plain code too | `audio/` |
| The state, and what changes it | `studio`, `editing`, `writing`, `pointer`, `player`, `speaker`, `sharing`, `keys` |
| The views, with their styles beside them | `app` and the rest |

It uses Stet's look, icons, menus, tooltips, toasts, shortcuts and extra/undo. It leaves out
extra/zoomable and extra/gestures, which pan and zoom, because a drag here draws and the whole score
is always in view. It leaves out extra/panes because the side panel has nothing to gain from more
room. Rows of choices are its own buttons, since the look's `segmented` has only one row. A note
to add is picked from the browser's own select and not a combobox, since that needs no typing on a
phone. The list of notes isn't extra/data_table, since it has no columns to sort or filter.
