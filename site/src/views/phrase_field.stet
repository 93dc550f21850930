// Where the phrase is typed, heard and cleared, and where a mistake in it is explained.
import icons

import ../fitting
import ../rules/phrase { Phrase }
import ../target
import ../workshop
import ./icon_button { IconButton }

pub view PhraseField() {
  <div class="field">
    <input
      aria-label="Target notes"
      aria-describedby="phrase-hint"
      aria-invalid={target.problem is not none}
      placeholder="G E D C D E G A"
      autocomplete="off"
      spellcheck="false"
      value={target.text}
      on.input={target.type_text(value)}
      on.blur={target.finish_typing()}
      on.keydown.enter={fitting.run()}
    />
    <IconButton
      icon={icons.ear}
      label="Hear the phrase"
      disabled={target.phrase.note_count() == 0}
      on.click={target.hear()}
    />
    <IconButton
      icon={icons.eraser}
      label="Clear the phrase"
      disabled={target.text.is_empty()}
      on.click={target.replace(Phrase(), workshop.song.scale)}
    />
  </div>
  <p id="phrase-hint" class="hint">
    if target.problem is some(problem) {
      <span class="problem" role="alert">{problem.explain(workshop.song.scale)}</span>
      if target.problem_in(:major) is none {
        <button class="link" on.click={target.set_scale(:major)}>"Use the Major scale"</button>
      }
    } else {
      "Use letters such as G or G4, or sums such as 8. A dot leaves a beat free."
    }
  </p>
}
