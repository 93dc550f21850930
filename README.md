# Cog Railway Melody Adder

A toy cog train carries bumpy wheels. On each beat they all turn by one tooth, and levers add up
their heights to choose the whistle's note. Wheels of three, four and seven teeth make a tune of
eighty-four beats. The page synthesizes its own sound.

It's written in Stet, whose pages are experimental. It has only been tried in Chromium.

    stet run --watch       # serves it at http://127.0.0.1:8080
    stet test              # runs the tests, most of the page's in Chromium
    stet test --scripts    # also listens to the built page
    stet prove             # proves the claims
    stet release           # writes the site to site/dist

## How to use it

- **Press Play.** The strip under the train is the whole tune, and a click on it goes to that beat.
- **File the teeth** by dragging over them, or with the arrow and number keys. A train has 1 to 4
  wheels, a wheel has 2 to 12 teeth, and a tooth is 0 to 7 high.
- **Fit a phrase** of up to 24 beats. Type it, draw it or pick an opening, and press *Fit the
  wheels*. The train then plays it and carries on. Fitting keeps the number of wheels, and chooses
  their sizes unless you tell it not to.
- **Lock a wheel** to keep it from fitting, from *Surprise me* and from your own hand. Undo and a
  shared link replace the whole song, locks included.
- **Keep it** as a link or a MIDI file. The browser also remembers the song that was changed last,
  in whichever tab. *How it works* lists the keys.

A phrase is a list of sums, so another scale renames its notes. The scales keep to a piano's white
keys, and there are no rests. A free beat in a phrase means that any note will do.

## The rules that it keeps

These are proved for every train and phrase, in site/src/rules. A proof says nothing of a call that
panics or never ends.

- **Every note is the exact sum of the current whole-number tooth heights.** Each wheel moves on by
  one tooth a beat. In every scale a higher sum is a higher pitch, so no two sums sound the same.
- **Fitting never alters a locked wheel,** and nor does *Surprise me*. A fit never misses more notes
  than the wheels did before, because each proposal is checked against them.
- **The missed notes that are listed are exactly the targets that the wheels don't play.**
- **The cycle is the tune's shortest true repeat.** The endless tune repeats after that many beats,
  and after no fewer, even when that's sooner than the wheels line up.

These are only tested.

- That the page sounds, draws and marks what those rules work out. Page tests listen to the pitches
  that are sent to the speaker, and read back the figures, the marks and the drawings. A note is
  sent 80 ms early, so a change within that time is heard from the note after.
- That a fit is dropped if a wheel is locked or filed while it's being worked out.
- That fitting finds a good answer. Its search is bounded, so it may miss the fewest teeth or the
  fewest wrong notes. Tests have it recover hidden wheels, and match a full search on small ones.
- That the whistle's samples are in tune, and that the drawn levers really add.
- Reading typed notes, links, saving, Undo and the MIDI file.

## The code

| In site/src | |
|-|-|
| rules/ | Plain functions, with no vars or views. `fit` accepts what `sizing`, `filing` and `equations` propose |
| workshop, player, target, fitting, sharing, commands | The page's state |
| speaker | Web Audio, behind a port |
| scene/ | The train and its mountain |
| views/ | The controls, the tune, the wheels and the phrase |

It uses Stet's look, icons, dialog, toasts, tooltips, shortcuts and extra/undo. It leaves out
extra/sortable, since the wheels' order makes no difference to a sum, and widgets/menus, since a
plain `<select>` does for the scale. The teeth are sliders of its own, because one stroke has to
cross several of them.
