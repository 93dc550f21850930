# Cog Railway Melody Adder

A toy cog train carries bumpy wheels. On each beat they all turn by one tooth, and levers add up
their heights to choose the whistle's note. Wheels of three, four and seven teeth make a tune of
eighty-four beats. The page synthesizes its own sound.

It's written in Stet, whose pages are experimental. It has only been tried in Chromium, and phones
have only been emulated.

    stet run --watch       # serves it at http://127.0.0.1:8080
    stet test              # runs the tests, most of the page's in Chromium
    stet test --scripts    # also runs the scripts in site/test, on the built page
    stet prove             # proves the claims
    stet release           # writes the site to site/dist

## What the owner has settled

- **The browser keeps more than one song.** Up to ten that were replaced are in *Earlier songs*.
- **A fit comes near a note that it has to miss,** as far as filing any one tooth can bring it.
- **A phrase with a mistake in it isn't saved.** A reload keeps the last phrase that could be read,
  and not the text.
- **The nearness of a note that's missed anyway comes before a wish,** as far as filing one tooth
  toward it goes, even if that takes the tune out of the range. Beyond that, the wishes win. They
  also choose which notes to miss, when as many would be missed either way.
- ***Another fit* forgets its tunes after a change that's taken back,** so it may then give one of
  them again.

## How to use it

- **Press Play.** The strip under the train is the whole tune, and a click on it goes to that beat.
- **Tick *Hold repeated notes*** to hear each run of equal notes as one long blast, and to save it
  as one MIDI note. A run ends with the cycle, so beat 1 is always blown afresh. If Play, a jump or
  Unmute starts the sound partway through a run, the rest of it is one blast. Held or not, Unmute is
  heard from the next beat, and so is a change to the song. A held note carries on unbroken through
  such a change if that beat still has its pitch, and ends when its run now does. The box is part of
  the song, and a ticked song's link ends in `_H`. It makes no difference to *Step one beat*, *Hear
  the phrase*, the drawings or fitting.
- **File the teeth** by dragging over them, or with the arrow and number keys. A train has 1 to 4
  wheels, a wheel has 2 to 12 teeth, and a tooth is 0 to 7 high.
- **Remove a wheel** with the button on its card. Within half a second of a removal, another click
  or tap on any Remove button does nothing. Keys and other buttons count every press.
- **Scroll by finger** from anywhere. On the teeth and on *Speed*, a finger that first moves up or
  down scrolls the page. A tap sets the tooth or the speed. So does a stroke that begins sideways,
  whichever way it goes afterward. The browser tells which from the first few millimeters. On the
  roll, a tap places a note and a finger that moves scrolls. Wherever it starts, a scroll leaves the
  song, Undo and a standing train's beat as they were, and so does a finger that stops a page that's
  still coasting. A pen counts as a finger.
- **Fit a phrase** of up to 24 beats. Type it, draw it or pick an opening, and press *Fit the
  wheels*. The train then plays it and carries on. Fitting keeps the number of wheels, and chooses
  their sizes unless you tell it not to. It tries first for the most notes, then for the fewest
  teeth if it's choosing sizes, and then to play the missed notes near their targets.
- **Steer how the tune goes on** with two wishes: a range of notes, and a least length of 2 to 6,930
  beats. They're part of the song, and setting one changes no wheel. The page says whether the whole
  tune meets each. A fit with wishes tries for the most notes, then the range, then the length, and
  only then the fewest teeth. It never misses more notes than it would with no wishes. If you pick
  just one end of a range, the other is as far as the whistle goes. A length is taken on Enter, or
  when you leave its field or start a fit, and may have a comma before its last three digits. No fit
  starts while the field holds a length that's refused, or the phrase has a mistake.
- **Ask for *Another fit*** to get a tune that's new, that misses no more notes than *Fit the wheels*
  would, and that meets each wish that it would meet. If none is found, nothing changes, and a
  line above the fit buttons says so until you fit again or change what would be fitted. A tab
  forgets the tunes that it has given on a reload, and when the phrase, the wishes, the locks, the
  number of wheels or the choice of sizes change, even if they're then changed back.
- **Lock a wheel** to keep it from fitting, from *Surprise me* and from your own hand. Undo and a
  shared link replace the whole song, locks included.
- **Keep it** as a link or a MIDI file. Each tab also keeps its song through a reload, and a new tab
  starts with the one that was changed last. A link's song takes the place of yours only once you
  change it, or come back to it by Undo or Redo. If the browser won't copy a link, one notice
  shows the latest until it's closed or a link is copied. *How it works* lists the keys.
- **Go back to an earlier song.** Before a save replaces the browser's song, that song goes on the
  list beside *Copy link*, unless it's the one that was just edited or the same as the new one. An
  Undo or a Redo that passes a link swaps one song for another, so it doesn't count as an edit. All
  tabs share the list. It holds ten songs, newest first, and an eleventh drops the oldest. An entry
  opens as its link would, and one that can't be read is left out. If the browser has no room for a
  song on the list, it stays as the saved one, and the page says that it couldn't save.

A phrase is a list of sums, so another scale renames its notes. The scales keep to a piano's white
keys, and there are no rests. A free beat in a phrase means that any note will do. There's one
whistle, so each note cuts off the last.

### Limits that the owner has accepted

- A held run that's lengthened in its last 80 ms is blown afresh, on that lap only.
- The echo dies away after Pause and Mute, which stop only the whistle at once.
- *Surprise me* and fits are edits, so the wheels that they replace don't go in *Earlier songs*.
  They come back only by Undo, until a reload.
- Another tab's drafts count toward the ten earlier songs, and a saved song that can't be read is
  written over.
- Play or Mute silences *Hear the phrase*, which has no stop button of its own.
- A slow device may drag the beat.
- In a narrow window, a click on the roll that clears a mistake can move the roll, and set the note
  above.
- A notice can cover the fit buttons for five seconds.
- Earlier songs with the same teeth and scale look alike.

### The limit on the search

A fit with wishes starts from the fit without them. It then makes at most 100,000 guesses at a
tooth's height, shared among the sizes, and counts its other work as guesses too. If notes have to be
missed, it first makes 300 tries at missing others in their place. So it may not find wheels that
meet a wish, though there are some. That's likeliest with four unlocked wheels and a long phrase.
*Another fit* works out that fit, and then searches once more within the same limit. The slowest
that have been found take about 3 s for *Fit the wheels* and 4 s for *Another fit*, on a desktop's
processor. No real phone has been timed.

## The rules that it keeps

These are proved for every train and phrase, in site/src/rules. The proofs cover what's worked out,
and take Stet's libraries as given. That the page passes each of your changes on as you made it, and
then draws, sounds and stores the answer, is only tested. Apart from the last, the rules say nothing
of work that crashes or never ends.

- **Every note is the exact sum of the current whole-number tooth heights.** Each wheel moves on by
  one tooth a beat. In every scale a higher sum is a higher pitch, so no two sums sound the same.
- **The cycle is the tune's shortest true repeat.** The endless tune repeats after that many beats,
  and after no fewer, even when that's sooner than the wheels line up.
- **The missed notes that are listed are exactly the targets that the wheels don't play.**
- **Fitting never alters a locked wheel,** and keeps every wheel's size if it's told to. It never
  misses more notes than the wheels did before. This holds for both fit buttons, with or without
  wishes, and is checked on every call.
- **You can't better a fit by filing one unlocked tooth.** No other height for it would miss fewer
  notes, or miss as many by fewer scale steps in all. Filing two together, or other sizes, may still
  do better. Bringing the misses nearer never adds to their number, and never touches wheels that
  play every note.
- **A wish never makes a fit miss more notes,** though it may miss different ones. Wheels that play
  every note and meet the wishes are never swapped for ones that don't. Both are checked on every
  call. With no wishes, *Fit the wheels* goes by the phrase alone.
- ***Another fit* gives a new tune, or none.** On some beat it differs from the tune on show, and from
  each one that the page remembers giving. It misses no more notes than *Fit the wheels* would, and
  meets every wish that *Fit the wheels* would meet. This too is checked on every call. Remembering
  the tunes is only tested.
- **A wish counts as met exactly when the whole endless tune meets it.** The lowest and highest
  notes are the endless tune's, and the beats outside the range are counted exactly, over one cycle.
- **No other change alters or removes a locked wheel either,** whether it's filing, turning,
  resizing, *Surprise me* or a stroke that's taken back. Only the lock button locks or unlocks a
  wheel, and it changes nothing else. The exceptions are Undo, Redo, a link and an earlier song,
  which replace the whole song, locks included.
- **A change leaves the rest of the song alone.** Filing, turning or resizing touches one wheel. No
  change to the wheels alters the phrase, the scale, the speed, the wishes or *Hold repeated notes*,
  and none of those alters another or the wheels. The page does set the phrase and the scale
  together, for an opening and for text that only the new scale can read.
- **Holding only joins equal notes, and keeps the tune's length.** This is proved of the notes that
  go to the MIDI file: each beat keeps its own note, and they add up to exactly one cycle. For
  playing, what's proved is how long a blast should last: until the note changes or the cycle ends,
  or one beat if it isn't held. Whether the whistle then carries on or is blown afresh is only tested.
- **The list of earlier songs has ten at most, and none twice.** A song that's put there goes to the
  top, and the others keep their order. None is pushed off until ten more have gone on after it.
  That a save puts the right song there, and that the list comes back whole from the browser's
  storage, is only tested.
- **Fitting and finding the cycle always end, and never crash,** unless fitting's search runs out of
  stack. It goes one call deeper for each tooth. Nor can working out a sum, the misses, a surprise or
  a MIDI file crash, or reading any link, typed phrase or stored list.

These are only tested.

- That the page plays, draws and marks what those rules work out. Page tests compare the figures,
  the marks and the pitches that are sent to the speaker with a plain model, on up to four wheels
  and at both ends of the longest tune. A note is sent 80 ms early, and is sent again if it changes
  before it's due.
- That those pitches come out in tune, on time, one at a time and in both ears, and stop on Pause or
  Mute. site/test/sound.mjs records the built page's Web Audio in Chromium, and runs only with
  `--scripts`. It renders to memory, so no test uses a real sound device.
- That a held run is heard as one unbroken blast, and ends on time even if the song changes under
  it. Page tests compare what's sent to the speaker with the model's runs, and site/test/sound.mjs
  listens for gaps and clicks.
- That the phrase in the field is the one that's marked and fitted, unless a mistake is on show.
  Page tests check this after every event.
- That a fit only starts with the length that's on show, by either button or by a key.
- That a fit is dropped if the wheels, their locks, the phrase, a wish or the choice of sizes change
  while it's being worked out, and that asking again starts it afresh.
- That fitting finds a good answer, since one that only filed a tooth at a time would meet the
  claims. Its search is bounded, so it may miss the fewest teeth, the fewest wrong notes or the
  nearest ones. Tests have it recover hidden wheels, even with one note wrong, and miss no more
  notes than a full search on small ones.
- That a fit meets the wishes when it can, and that *Another fit* finds a new tune when there is one,
  since giving up at once would meet the claims. Tests compare both with a full search on small
  wheels. site/test/largest_fit.mjs times both buttons in the built page.
- That a saved song isn't lost to another song or another tab. Page tests compare the saved song and
  the list with a model, as two tabs take turns at edits, links, Undo and reloads.
  site/test/quota.mjs does it with Chromium's storage all but full. A browser has no lock on that
  storage, so if two tabs save within a few milliseconds, one may miss the other's song.
- That scrolling never changes the song. Page tests swipe from every control under the train, with
  Chromium's own touches, and site/test/coasting.mjs stops a page that's been told it's moving.
- That a link that can't be copied is all in view. site/test/uncopied_link.mjs denies the clipboard.
- That the notes, the teeth and the marks show in forced colors, such as Windows' high contrast,
  where the wheels' shares of a bar all have one shade. site/test/forced_colors.mjs reads pictures.
- That a double click on Remove takes one wheel.
- That each control asks for the right change, and that the drawn levers really add.
- What typed notes and links mean, saving, Undo and what's in the MIDI file.

## The code

| In site/src | |
|-|-|
| rules/ | Plain functions, with no vars or views. `fit` accepts what `sizing`, `filing` and `equations` propose, and for the wishes `answer` accepts what `steering`, `swapping`, `trial` and `fence` do. `workbench` holds the song and its history, and any method that's added to it has to prove that it keeps the locks. The claims in app.stet say which code may lock, undo, redo or open a song. `shelf` holds the earlier songs. `holding` joins beats into blasts, for the player and for `midi` |
| workshop, earlier, player, target, wishing, fitting, sharing, commands | The page's state |
| speaker | Web Audio, behind a port. A held note is a short loop, so it's as quick to start at any length, and its end can be moved |
| scene/ | The train and its mountain |
| views/ | The controls, the tune, the wheels, the phrase and the wishes. A control that can be dragged asks `finger` whether a touch may still be a scroll |
| model.tests | The plain model, which shares no code with the page |

It uses Stet's look, icons, dialog, toasts, tooltips, shortcuts and extra/undo. It leaves out
extra/sortable, since the wheels' order makes no difference to a sum, and widgets/menus, since a
plain `<select>` does for the scale. *Earlier songs* is a list of buttons in a dialog, and not an
extra/data_table, since it has ten rows in one order, and choosing one is all there is to do. The
teeth are sliders of its own, because one stroke has to cross several of them. The range is two
`<select>`s and not a widgets/range_slider, since its ends are picked by name and may be unset.
That no new tune was found is a line in the page and not a toast, since toasts pile up and can cover
the fit buttons.
