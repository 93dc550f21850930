# Cog Railway Melody Adder

This web page makes a long melody out of a few tiny patterns. A toy cog train carries bumpy wheels.
On each beat they all turn by one tooth, and levers add up their heights to choose the whistle's
note, so wheels of three, four and seven teeth make a tune of eighty-four beats. You can file the
teeth by hand. Or you can give the page a phrase, and it finds small wheels that play the phrase and
then carry it on. The page synthesizes its own sound.

## Run it and fit a phrase

The page is written in Stet. Run this in the project's folder, and open http://127.0.0.1:8080.

    stet run --watch

A browser that has nothing saved starts on the first song. To fit "Mary Had a Little Lamb" from there:

1. Set *Scale* to Major.
2. Under *Fit a phrase*, type `E D C D E E E D D D E G G`.
3. Press *Fit the wheels*.

The wheels become `2 1`, `7 7 2 0 7` and `0 0 3 7 0 1 0 5 6`. The train plays all 13 notes, goes on
with notes of its own, and repeats after 90 beats. *How it works* lists the keys.

These commands check the page and build it.

    stet prove             # proves the claims
    stet test              # runs the tests, most of the page's in Chromium
    stet test --scripts    # also runs the scripts in site/test, on the built page
    stet release           # writes the site to site/dist

## What is proved

These rules are proved for every train and phrase, taking Stet's libraries as given. Apart from the
last, they say nothing of work that crashes or never ends. Where a rule is "checked on every call",
the code tests what its search found, and the proof is that nothing else gets through.

- **Every note is the exact sum of the current whole-number tooth heights.** Each wheel moves on by
  one tooth a beat. In every scale a higher sum is a higher pitch, so no two sums sound the same.
- **The cycle is the tune's shortest true repeat,** even when that's sooner than the wheels line up.
- **The missed notes are exactly the targets that the wheels don't play.**
- **A wish counts as met exactly when the whole endless tune meets it.** The lowest and highest
  notes are the endless tune's, and the beats outside the range are counted exactly, over one cycle.
- **Nothing alters or removes a locked wheel,** whether it's a fit, filing, turning, resizing,
  *Surprise me* or a stroke that's taken back. Only the lock button locks or unlocks a wheel, and it
  changes nothing else. The exceptions are Undo, Redo, a link and an earlier song, which replace the
  whole song, locks included.
- **A change leaves the rest of the song alone.** Filing, turning or resizing touches one wheel. No
  change to the wheels alters the phrase, the scale, the speed, the wishes or *Hold repeated notes*,
  and none of those alters another or the wheels. The page does make two changes together, to the
  phrase and the scale, for an opening and for text that only the new scale can read.
- **A fit keeps the number of wheels, and their sizes if it's told to.** It never misses more notes
  than the wheels did before. This holds for both fit buttons, and is checked on every call.
- **You can't better a fit by filing one unlocked tooth.** No other height for it would miss fewer
  notes, or miss as many by fewer scale steps in all. Filing two together, or other sizes, may still
  do better. Bringing the misses nearer never adds to their number, and never touches wheels that
  play every note.
- **A wish never makes a fit miss more notes,** and wheels that play every note and meet the wishes
  are never swapped for ones that don't. Both are checked on every call. With no wishes, *Fit the
  wheels* goes by the phrase alone.
- ***Another fit* gives a new tune, or none.** On some beat it differs from the tune on show, and from
  each one that the page remembers giving. It misses no more notes than *Fit the wheels* would, and
  meets every wish that *Fit the wheels* would meet. This too is checked on every call.
- **Holding only joins equal notes, and keeps the tune's length.** Among the notes that go to the MIDI
  file, each beat keeps its own, and they add up to exactly one cycle. In playing, a blast is to
  last until the note changes or the cycle ends, or for one beat if it isn't held.
- **The list of earlier songs has ten at most, and none twice.** A song that's put there goes to the
  top, and the others keep their order. None is pushed off until ten more have gone on after it.
- **Fitting and finding the cycle always end, and never crash,** unless fitting's search runs out of
  stack. It goes one call deeper for each tooth. Nor can working out a sum, the misses, a surprise or
  a MIDI file crash, or reading any link, typed phrase or stored list.

## What is only tested

The proofs cover what's worked out. All that the page does with it is only tested, and so is every
rule in the next section.

- **The controls and the display.** Page tests check that each control asks for the right change and
  that the drawn levers add, and compare the figures and the marks with a plain model. They swipe
  from every control under the train, with Chromium's own touches.
- **The sound.** Page tests compare the pitches and the held runs that are sent to the speaker with
  the model. site/test/sound.mjs records the built page, to check that they come out in tune, on
  time, in both ears, and without gaps or clicks. No test uses a real sound device.
- **How good a fit is.** A search that only filed a tooth at a time, or that gave up on the wishes or
  on a new tune, would meet the claims. Tests have it recover hidden wheels, even with one note
  wrong, and compare both buttons with a full search on small wheels.
- **Saving.** Page tests compare the saved song and the earlier ones with a model, as two tabs take
  turns at edits, links, Undo and reloads.
- **Notation and files.** Tests cover what typed notes and links mean, and the MIDI file's bytes.

The other scripts in site/test time the largest fit, fill the browser's storage, stop a coasting
page, deny the clipboard and read pictures in forced colors.

## The other rules

### Playing

- The strip under the train is the whole tune, and a click on it goes to that beat.
- There's one whistle, so each note cuts off the last. The scales keep to a piano's white keys, and
  there are no rests.
- Unmute and changes to the song are heard from the next beat. A note is sent to the speaker 80 ms
  early, and is sent again if it changes before it's due.
- *Hold repeated notes* makes each run of equal notes one unbroken blast, and one MIDI note. Beat 1 is
  always blown afresh. If Play, a jump or Unmute starts the sound partway through a run, the rest of
  the run is one blast. A held note carries on through a change to the song if the next beat still
  has its pitch, and ends when its run now does.
- That box is part of the song, and a ticked song's link ends in `_H`. *Step one beat*, *Hear the
  phrase*, the drawings and fitting take no notice of it.
- The notes, the teeth and the marks show in forced colors, such as Windows' high contrast, where the
  wheels' shares of a bar all have one shade.

### Wheels and fingers

- A train has 1 to 4 wheels, a wheel has 2 to 12 teeth, and a tooth is 0 to 7 high. You file the
  teeth by dragging over them, or with the arrow and number keys.
- The Remove button on a card takes its wheel off. Within half a second of a removal, another click
  or tap on any Remove button does nothing. Keys and other buttons count every press.
- On the teeth and on *Speed*, a finger that first moves up or down scrolls the page. A tap sets the
  tooth or the speed, and so does a stroke that begins sideways, whichever way it goes afterward.
  The browser tells which from the first few millimeters. On the roll, a tap places a note and a
  finger that moves scrolls. A pen counts as a finger.
- A scroll can start anywhere, and leaves the song, Undo and a standing train's beat as they were. So
  does a finger that stops a coasting page.

### Phrases and wishes

- A phrase has up to 24 beats, and can be typed, drawn on the roll or picked from the openings. It's a
  list of sums, so another scale renames its notes. On a free beat, any note will do.
- The phrase in the field is the one that's marked and fitted, unless a mistake is on show. Text with
  a mistake isn't saved, so a reload brings back the last phrase that could be read.
- There are two wishes, which are part of the song: a range of notes, and a least length of 2 to
  6,930 beats. The page says whether the tune meets each. If you pick just one end of the range, the
  other is as far as the whistle goes.
- A length may have a comma before its last three digits. It's taken on Enter, or when you leave its
  field or start a fit, so a fit always has the length that's on show.

### Fitting

- No fit starts, by a button or a key, while the phrase has a mistake or the length is refused.
- A fit chooses the wheels' sizes unless you tell it not to. It tries for the most notes, then the
  range, then the length, then the fewest teeth, and then for misses that are near their targets. So
  the wishes choose which notes to miss, when as many would be missed either way. The one exception
  is that a single tooth is always filed toward a missed note if that betters the fit, even when it
  takes the tune out of the range.
- A fit is dropped if the wheels, their locks, the phrase, a wish or the choice of sizes change while
  it's being worked out. Asking again meanwhile starts it afresh.
- If *Another fit* finds no new tune, nothing changes. A line above the fit buttons says so, until you
  fit again or change what would be fitted.
- A tab forgets the tunes that it has given on a reload, and when the phrase, the wishes, the locks,
  the number of wheels or the choice of sizes change. It forgets even if they're then changed back,
  so it may give a tune again. A stroke counts as a change only once it's over.

### Saving and sharing

- Each tab keeps its song through a reload, and a new tab starts with the one that was changed last.
- A song can be kept as a link or a MIDI file. If the browser won't copy a link, one notice shows the
  latest in full, until it's closed or a link is copied.
- A link's song takes the place of the saved one only once you change it, or come back to it by Undo
  or Redo.
- Before a save replaces the browser's song, that song goes in *Earlier songs*, unless it's the one
  that was just edited or the same as the new one. An Undo or a Redo that passes a link swaps one
  song for another, so it doesn't count as an edit. If the browser has no room for the song on the
  list, it stays as the saved one, and the page says that it couldn't save.
- All tabs share *Earlier songs*. An entry opens as its link would, and one that can't be read is
  left out.

## Limits

Stet's pages are experimental. This one has only been tried in Chromium, with phones emulated.

The search is bounded, so it may miss the fewest teeth, the fewest wrong notes, the nearest ones or
wheels that meet a wish. The last is likeliest with four unlocked wheels and a long phrase. A fit
with wishes starts from the fit without them. If notes have to be missed, it makes 300 tries at
missing others in their place. It then makes at most 100,000 guesses at a tooth's height, shared
among the sizes, and counts its other work as guesses too. *Another fit* works out that fit, and then
searches once more within the same limit. The slowest that have been found take about 3 s for *Fit
the wheels* and 4 s for *Another fit*, on a desktop's processor.

- A held run that's lengthened in its last 80 ms is blown afresh, on that lap only.
- Pause and Mute stop the whistle at once, but its echo dies away afterward.
- Play or Mute silences *Hear the phrase*, which has no stop button of its own.
- A slow device may drag the beat.
- In a narrow window, a click on the roll that clears a mistake can move the roll, and set the note
  above.
- A notice can cover the fit buttons for five seconds.
- *Surprise me* and fits are edits, so the wheels that they replace don't go in *Earlier songs*.
  They come back only by Undo, until a reload.
- Another tab's drafts count toward the ten earlier songs.
- Earlier songs with the same teeth and scale look alike.
- A saved song that can't be read is written over.
- A browser has no lock on its storage, so if two tabs save within a few milliseconds, one may miss
  the other's song.

There's one known fault. If you type a new length and click *Another fit* without leaving the field,
that one press still avoids the tunes that were given for the old length.

## The code

| In site/src | What it holds |
|-|-|
| rules/ | These are plain functions, with no vars or views. `workbench` holds the song and its history, and any method that's added to it has to prove that it keeps the locks. |
| search/decide/ | `answer` answers both fit buttons, and `fit` fits the phrase alone. They carry the claims about fitting, and accept or refuse what's proposed. |
| search/propose/ | `tooth_search` and `size_search` look for wheels that play the phrase. `wish_search` and `new_tune_search` each set the terms for an `explorer`. The other files serve those four. |
| The files at the top | These hold the page's state. `workshop` has the song, `saving` and `earlier` store it, and `speaker` puts Web Audio behind a port. The claims in app.stet say which code may lock, undo, redo or open a song. |
| scene/ | This draws the train and its mountain. |
| views/ | This has the controls. One that can be dragged follows its pointer with a `gesture`. |
| model.tests | This is the plain model, which shares no code with the page. The tests' shared helpers are in helpers.tests and rules/samples.tests. |

The page uses Stet's look, icons, dialog, toasts, tooltips, shortcuts and extra/undo. It leaves out
extra/sortable, since the wheels' order makes no difference to a sum, and widgets/menus, since a
plain `<select>` does for the scale. *Earlier songs* is a list of buttons in a dialog, and not an
extra/data_table, since it has ten rows in one order, and choosing one is all there is to do. The
teeth are sliders of its own, because one stroke has to cross several of them. The range is two
`<select>`s and not a widgets/range_slider, since its ends are picked by name and may be unset.
That no new tune was found is a line in the page and not a toast, since toasts pile up and can cover
the fit buttons.
