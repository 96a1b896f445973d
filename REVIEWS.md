# Reviews

## 2027-01-09, after Tutti

**Tried.** In the built page in Chromium: the ticket's cases 1, 2, 4, 5 and 6, keys, interrupted
drags, links, Undo, the scores under Examples, phone screens, the live sound and the saved WAV. In 200
generated scores, 1,303 panels agreed with the lines that were drawn. Of 500 scores with 384 threads
and twelve chords, the slowest opened in 83 ms, and the largest WAV took 9 s. Over 100,000 generated
scores with Tuttis were woven outside the page and compared with README.md's rules. None panicked, and
no other chord cost a Tutti a note. No proved rule was seen to break. Nothing was judged by ear.

Below, a score is 30 s long, threads are drawn level from 0 to 30 s, and pulls are Full unless stated.

### Bugs, worst first

1. **A note with several threads on it can all but vanish from the sound.**
   - Input: a Gold fan of 13 flutes from C4 to G4, with C major at 22 s. Reload, and click the flag.
   - Right: a whole C major. The panel says C ×4, E ×6, G ×3, and the ticket says that what a panel
     pins "is what I see and hear".
   - Seen: at the speakers, E4 is 24 dB under C4 and 21 dB under G4, though it has the most threads.
   - It reaches Save sound too. Take three fans of 28 flutes, Gold on C4, Teal on E4 and Coral on G4,
     with a Tutti C major at 22 s. The panel says ×28 for each. In the WAV, G4 is 18 dB or more under
     the other two at 5, 15 and 29 s, and 8 dB under them at the chord. With 24 threads in each fan,
     it's 12 to 16 dB under, away from the chord.
2. **Someone else's score can push one of your own out of Examples for good.**
   - Input: have ten scores of your own under Examples. Open a friend's link and change nothing in it.
     Choose Examples, then Lament. Press Undo, and then Back to mine.
   - Right: all ten are still there. README.md says that Examples keeps *your work* when that's
     replaced, and none of it was.
   - Seen: the friend's score is listed as "Your score of 2 fans and 0 chords", and your oldest is
     gone, with no warning. Choosing that oldest score in place of Lament also drops it from the list.
3. **A Tutti goes without a thread although another can stand in for it.**
   - Input: 24 threads from C3 to C5, with C minor at 7 s, a Tutti D minor at 15 s, F major at 16 s and
     E major at 19 s.
   - Right: at least 23 of 24, by README.md's rule on stand-ins. The 11th thread from the bottom is E
     major's only B. The top thread can sound that B by giving up its spare pin on C minor, with a
     tilt of 1,000 cents. The 11th then keeps its C in C minor and meets the Tutti's D4, with a tilt
     of 750. No chord loses a note.
   - Seen: 22 of 24, and "2 threads are within reach, but needed for other chords' notes."
   - It's rare. Over that fan, such an exchange was missed in 25 of 30,000 scores of four chords, and
     in 134 of 30,000 scores of five.
4. **Going Back from a shared score loses its last edits.**
   - Input: open a link, select a flag, and move it with 150 presses of the arrow keys, 30 ms apart,
     as when a key is held. Press the browser's Back at once, wait, and press Forward.
   - Right: the flag is where it was left. README.md says that the changes are found again, and
     excepts only a reload.
   - Seen: it was left at 24.25 s, and came back at 26.75 s. It also happened after 80 presses, but
     not after 40.
5. **On a low screen, the names beside a cluster still overlap at the paper's ends.**
   - Input: write the eight semitones from C3 to G3 at 0 s, and select the chord, on a phone that's
     held sideways (667 by 375). It's the same at 30 s, and upright at 375 by 553.
   - Right: README.md says that at the ends "none covers another".
   - Seen: each of the upper four names covers 4 of the 14 pixels of the one below, and clips its
     letters. At 390 by 800, none does.

### For the owner to decide

README.md allows each of these, or doesn't speak of it.

- **Choosing Tutti can cost other chords their notes,** though README.md's open question reads as if
  it can't. Take 6 threads from C3 to C5, with B♭ major at 8 s, E major at 11 s, B major at 13 s and F
  major at 16 s. All four are complete. Make B♭ Tutti, and it has F ×3, while B major loses its B and
  F major its C. Their panels say so, but the Tutti's doesn't. A complete score lost a note in under
  1% of generated tries, some of them with a curved fan of 24.
- **Choosing Tutti can give a chord fewer threads than Full.** Over the same 6 threads, put B major at
  7 s, D major at 22 s, and A minor at 25 and 26 s. B major pins 4 at Full and 3 at Tutti, while the
  last chord gains a note.
- **A Tutti yields to a near chord's notes,** which is README.md's open question. Its figures, 21 of
  24 and 39 of 40, are what the page gives.
- **New work that's begun from a link isn't saved in the browser.** Open a link, press Blank paper and
  compose. The notice still says only "A shared score. Keeping it replaces yours." Come back by the
  plain address, and the piece is neither there nor under Examples. Only its own address has it.
- **On a phone, close flags hide each other.** At 390 by 800, put F, Dm, B♭maj7 and Cadd9 at 10, 11, 12
  and 13 s. F's name is wholly covered, and the middle of its flag is B♭maj7's. Away from the paper's
  ends, the names beside a cluster overlap there too, even at 1.3 s.

## 2027-01-09, a second look

**Tried.** What the review above left, in the built page in Chromium: how loud a chord is as it passes,
low and narrow screens, two tabs on one score, a hidden or frozen tab, keys with the focus on each kind
of control, the spelling of awkward chords, and the examples' WAVs, none of which clips. About 100
sessions of random mouse, key and two-finger input each ended with the same picture after Undo and
Redo, a reload and a link. In over 30,000 scores of 384 threads and twelve chords, many of them at the
paper's edges and varied to make weaving slow, every pin was on a note and a thread, no tilt was over
an octave, and the slowest took about 100 ms. The largest score played without a dropout, even during
a drag. No proved rule was seen to break. Nothing was judged by ear, and the phones were emulated.

Scores are given as above. Its five bugs are still open, and README.md's bug numbers mean those.

### Bugs, worst first

1. **A big chord gets quieter as it arrives, when it should swell.**
   - Input: a Gold fan of 48 strings from C3 to C5, with G3, C4 and E4 written at 22 s, Tutti. The
     panel says that it pins 48 of 48. Press Save sound.
   - Right: the sound grows toward 22 s. README.md says that "as a chord passes, its threads swell",
     and that a Tutti swells the same. The ticket wants the piece to arrive there.
   - Seen: the WAV is 3 dB quieter in the 0.2 s before the chord than from 18 to 21 s. With no chord
     at all, it stays level.
   - A plainer case, in which no thread moves: three fans of strings, Gold on C4, Teal on E4 and Coral
     on G4, with a Tutti C major at 22 s, and "Let chords ring on" off. The level at the chord,
     against the level before it, falls as the orchestra grows:

     | Threads in each fan | 2 | 6 | 8 | 24 | 48 |
     |-|-|-|-|-|-|
     | Change in dB | +3.5 | +0.5 | −0.2 | −3 | −5 |

     With 24, the dip is the same with ringing on, and it's nearly 4 dB at the speakers when the
     moment is held on the ruler. Full dips too: by 2.7 dB for C major over eight fans of 48, each
     from about C3 to C5.
   - This isn't bug 1 above. The whole chord dips, only while it passes, and the same threads stay
     level when the chord is removed.
2. **On a small phone held sideways, the editing panel can't be used.**
   - Input: open any score at 667 by 375, and tap a flag.
   - Right: the chord's panel can be seen or scrolled to. The ticket says that "all four pulls fit in
     the panel, also on a phone".
   - Seen: the whole panel is a slit 22 pixels high, and a pull's button is 30. At 740 by 360, it's 7.
     At 667 by 331, as under a browser's bar, it has no height at all, and scrolling the page doesn't
     bring it back. Nor has it any at 667 by 375 when a link is open. So no chord's notes or pull can
     be chosen there, nor a fan's threads or players, nor the score's length.
   - It's gone at 640 by 350 with a mouse too, which is about a laptop's window at 200% zoom. It's
     fine at 844 by 340, and upright at 375 by 553.

### For the owner to decide

- **A Light chord over many threads is a hole in the sound.** Make bug 1's written chord Light, and
  the whole sound drops by 4 dB as it passes. README.md allows that, since the other threads draw
  back, but the few that swell don't make up for them.
- **The scores under Examples can't be told apart.** Ten scores of one fan and no chords are all "Your
  score of 1 fan and 0 chords", with no name, date or picture. Finding one means opening each.
- **At 320 pixels wide, the page is 19 too wide,** and the clock beside Play is cut off.
