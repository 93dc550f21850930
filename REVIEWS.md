# Reviews

## 2027-01-09, at 79f1b60

One small bug, in the sound of a held note. No fault was found in the sums, the locks, the marks on
missed notes, the cycle, the MIDI file or saving.

### Bug: a run that's lengthened just before its end is blown twice

- **Input.** Open `/#002224__major_60_H` and press Play. In the last 80 ms of beat 2, file the red
  wheel's third tooth to 0, so that beats 1 to 3 are all C3.
- **Right answer.** One C3, from 0 to 3 s. The ticket says that a run "sounds as one unbroken
  blast", and README.md that a held note carries on through a change "and ends when its run now
  does". The same key gives just that at 1.90 s.
- **What it did.** With the key at 1.93, 1.96 or 1.99 s, the recorded sound has C3 from 0 to 1.96 s,
  a gap, and a fresh C3 from 2 to 2.96 s. It's the same with `/#002224__major_420_H` and the key at
  0.22 or 0.26 s. At that speed, 80 ms is over half of the beat.
- **Harm.** One extra blast, on that lap only. The pitches and the timing are right.

### For the owner to decide

Each of these was seen, and none breaks a written rule.

1. **Two tabs can push a song off *Earlier songs* in eleven edits.** With one song on the list, open
   a second tab, and press *Surprise me* in each by turns. Each press lists the other tab's draft,
   and the eleventh drops that song for good. The page says what went on the list, but not what fell
   off. Should drafts count toward the ten?
2. **One key and a reload lose a song.** *Surprise me* (S) and fitting (F) count as edits, so the
   wheels that they replace aren't listed, and Undo is empty after a reload. Should those wheels go
   on the list?
3. **A saved song that can't be read is written over without a word.** With `1234__major_120_X` put
   in storage by hand, a new tab shows no notice, and its first edit replaces that text. A tab that's
   still running an older page would take a newer page's song for such a one.
4. **The notice for a link covers the fit buttons for five seconds.** Open a link and scroll just far
   enough to see *Fit the wheels*, at 1280 by 800 or 360 by 740. A press then lands on the notice.
5. **A fit can miss more notes than it has to.** On
   `/#4510013-33_13.10.11.9.8.10.11.13.14.14.14.12.10.7.5.6.5.7.4.3.5.2_major_210`, *Fit the wheels*
   plays 15 of 22 notes, twice over, and suggests adding a wheel. *Another fit* then plays 16. That
   happened with 2 of 257 random phrases, each time by one note.

### What was tried

All of it was on the built page in Chromium, with phones emulated and the sound recorded in memory.

- **Held notes:** 21 recordings, with ticking, filing, Mute, jumps, Step, a link and changes of speed
  partway through a run, and 10 more around the bug. Six MIDI files were decoded, of 1 to 6,930 beats.
- **Fitting,** against a separate model: 946 phrases from hidden wheels, with their own range and
  length as wishes, were all met, with the locks kept and the right cycle. In 194 rounds of up to ten
  presses, *Another fit* never repeated a tune. The slowest fit took 2.2 s. Also 30 quick presses, and
  a lock, a tick or a link during a fit.
- **Saved work:** replacing a song and getting it back, two tabs, Back, reloads, and blocked storage.
- **Input:** 18 odd phrases, 11 odd links, shortcuts in dialogs and fields, strokes at nine window
  sizes, a hidden tab, and no Web Audio.
