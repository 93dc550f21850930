// Where the player enters a phrase, and sees how the wheels measure up to it.
import browser
import icons { Icon }

import ../fitting
import ../player
import ../rules/openings { Opening }
import ../rules/phrase { Phrase }
import ../target
import ../workshop
import ./icon_button { IconButton }
import ./roll { Roll }
import ./wish_fields { WishFields }
import ./wish_verdict { WishVerdict }

pub view PhraseDesk() {
  <section aria-labelledby="phrase-title">
    <header>
      <h2 id="phrase-title">"Fit a phrase"</h2>
      <p class="muted">"Type or draw how a tune begins, and hear how the wheels would go on."</p>
    </header>
    <div class="desk">
      <div class="entry">
        <PhraseField/>
        <Roll/>
      </div>
      <div class="side">
        <Openings/>
        <WishFields/>
        <FitButtons/>
        <Verdict/>
      </div>
      <WishVerdict/>
    </div>
  </section>
}

view PhraseField() {
  <div class="field">
    <input
      aria-label="Target notes"
      aria-describedby="phrase-hint"
      aria-invalid={target.problem is not none}
      placeholder="G E D C D E G A"
      autocomplete="off"
      spellcheck="false"
      value={target.text}
      on.input={target.type_text(value)}
      on.blur={target.finish_typing()}
      on.keydown.enter={fitting.run()}
    />
    <IconButton
      icon={icons.ear}
      label="Hear the phrase"
      disabled={target.phrase.note_count() == 0}
      on.click={target.hear()}
    />
    <IconButton
      icon={icons.eraser}
      label="Clear the phrase"
      disabled={target.text.is_empty()}
      on.click={target.replace(Phrase(), workshop.song.scale)}
    />
  </div>
  <p id="phrase-hint" class="hint">
    if target.problem is some(problem) {
      <span class="problem" role="alert">{problem.explain(workshop.song.scale)}</span>
      if target.problem_in(:major) is none {
        <button class="link" on.click={target.set_scale(:major)}>"Use the Major scale"</button>
      }
    } else {
      "Use letters such as G or G4, or sums such as 8. A dot leaves a beat free."
    }
  </p>
}

view Openings() {
  <div class="openings" role="group" aria-label="Phrases to try">
    for opening in Opening.all {
      <button
        class="small"
        aria-pressed={target.phrase == opening.phrase() and workshop.song.scale == opening.scale}
        on.click={target.replace(opening.phrase(), opening.scale)}
      >
        {opening.label}
      </button>
    }
  </div>
}

view FitButtons() {
  <p class="nothing-new" role="status">
    if fitting.found_nothing { "No new tune was found, so the song stays as it is." }
  </p>
  <FitButton which={:fit} class="primary fit"><Icon name={icons.cog}/> "Fit the wheels"</FitButton>
  <FitButton which={:another}><Icon name={icons.refresh_cw}/> "Another fit"</FitButton>
  <label>
    <input
      type="checkbox"
      checked={fitting.sizes == :chosen}
      on.change={fitting.set_sizes(if checked { :chosen } else { :kept })}
    />
    "Let it choose their sizes"
  </label>
}

// It takes the focus only once it's been clicked. Leaving a field can make the page shorter, which
// would move the button out from under the press.
view FitButton(which: fitting.Button, children: view(), ...button) {
  var own: HTMLElement? = none

  fn press() {
    if @own is some(it) { it.focus() }
    fitting.run(button: which)
  }

  <button
    disabled={not fitting.can_fit}
    aria-busy={fitting.is_busy(which)}
    on.mount={@own = element}
    on.mousedown={event.prevent_default()}
    on.click={press()}
    ...
  >
    children()
  </button>
}

view Verdict() {
  live wanted = target.phrase.note_count()
  live missed = target.misses.size

  <div class="verdict" class.perfect={@wanted > 0 and @missed == 0} class.flawed={@missed > 0}>
    <p role="status">
      if @wanted == 0 {
        "There's no phrase yet."
      } else {
        "The wheels play {@wanted - @missed} of {@wanted.with_noun("note", "notes")}."
      }
    </p>
    if @missed > 0 {
      <ul class="misses" aria-label="Missed notes" tabindex="0">
        for beat in target.misses { <li>{describe_miss(beat)}</li> }
      </ul>
    }
    if advice() is some(text) { <p class="advice">{text}</p> }
  </div>
}

fn advice() -> Text? {
  train = workshop.song.train
  if target.misses.is_empty() {
    if not fitting.is_fitted { return none }
    return continuation()
  }

  if workshop.is_all_locked { return "Every wheel is locked, so there's nothing to fit." }
  if not fitting.is_fitted { return none }
  remedy = if fitting.sizes == :kept {
    "letting it choose the sizes"
  } else if train.wheels.any(wheel => wheel.is_locked) {
    "unlocking a wheel"
  } else if train.can_add() {
    "adding a wheel"
  } else {
    "freeing some beats"
  }

  "That's the closest fit that was found. Try {remedy}."
}

fn continuation() -> Text {
  teeth = workshop.song.train.tooth_count()
  extra = player.cycle_length - target.phrase.length()
  if extra <= 0 { return "{teeth} teeth play it, and then go round again." }
  "{teeth} teeth play it, and then carry on for {extra.with_noun("beat", "beats")} of their own."
}

fn describe_miss(beat: Int) -> Text {
  wanted = target.phrase.targets[beat] else panic("only a target can be missed")
  played = workshop.song.train.note_at(beat)
  scale = workshop.song.scale
  "Beat {beat + 1} plays {scale.note_name(played)}, not {scale.note_name(wanted)}"
}
