// Where the player sets and clears the two wishes.
import icons

import ../rules/range
import ../rules/train { Note, max_note }
import ../rules/wishes { Length, max_length, min_length }
import ../target
import ../wishing
import ../workshop
import ./icon_button { IconButton }

pub view WishFields() {
  <div class="wishes" role="group" aria-label="Wishes for the tune">
    <RangeFields/>
    <LengthField/>
  </div>
}

view RangeFields() {
  live of_phrase = range.of_phrase(target.phrase)

  <div class="wish">
    <NotePicker
      label="Lowest note"
      chosen={wishing.range?.lowest}
      to={wishing.range?.highest else max_note}
      on.pick={wishing.set_lowest(value)}
    />
    <NotePicker
      label="Highest note"
      chosen={wishing.range?.highest}
      from={wishing.range?.lowest else 0}
      on.pick={wishing.set_highest(value)}
    />
    <IconButton
      icon={icons.x}
      label="Clear the range"
      disabled={wishing.range is none}
      on.click={wishing.set_range(none)}
    />
  </div>
  <button class="small" disabled={@of_phrase is none} on.click={wishing.set_range(@of_phrase)}>
    "Match the phrase"
  </button>
}

view NotePicker(label: Str, chosen: Note?, from: Note = 0, to: Note = max_note, on.pick: Note) {
  <label>
    {label}
    <select value={chosen} on.change={if value is some(note) { on.pick(note) }}>
      if chosen is none { <option value="">"Any"</option> }
      for note in 0..max_note + 1 {
        <option value={note} disabled={note < from or note > to}>
          {workshop.song.scale.note_name(note)}
        </option>
      }
    </select>
  </label>
}

view LengthField() {
  // Text that wasn't taken stays until it's mended, or the wish changes in some other way.
  var refused: Text? = none
  live taken = if wishing.least_length is some(beats) { "{beats}" } else { "" }

  task forget_refused {
    restart on @taken

    @refused = none
  }

  fn enter(text: Str) {
    beats = read_length(text)
    @refused = if beats is none and not text.is_blank() { text } else { none }
    if @refused is none { wishing.set_least_length(beats) }
  }

  <div class="wish">
    <label>
      "Least length"
      <input
        inputmode="numeric"
        placeholder="Any"
        autocomplete="off"
        aria-describedby="length-hint"
        aria-invalid={@refused is not none}
        value={@refused else @taken}
        on.change={enter(value)}
      />
    </label>
    <IconButton
      icon={icons.x}
      label="Clear the least length"
      disabled={@taken.is_empty() and @refused is none}
      on.click={enter("")}
    />
  </div>
  <p id="length-hint" class="muted">
    if @refused is none {
      "The fewest beats before it repeats."
    } else {
      <span class="refusal" role="alert">
        "Use a whole number from {min_length} to {max_length}."
      </span>
    }
  </p>
}

fn read_length(text: Str) -> Length? { Length.of(try text.trim().to_int()) }
