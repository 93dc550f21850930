// Where the player sets and clears the two wishes.
import icons

import ../rules/range
import ../rules/train { Note, max_note }
import ../rules/wishes { max_length, min_length }
import ../target
import ../wishing
import ../workshop
import ./icon_button { IconButton }

pub view WishFields() {
  <div class="wishes" role="group" aria-label="Wishes for the tune">
    <RangeFields/>
    <LengthField/>
  </div>
}

view RangeFields() {
  live of_phrase = range.of_phrase(target.phrase)

  <div class="wish">
    <NotePicker
      label="Lowest note"
      chosen={wishing.range?.lowest}
      to={wishing.range?.highest else max_note}
      on.pick={wishing.set_lowest(value)}
    />
    <NotePicker
      label="Highest note"
      chosen={wishing.range?.highest}
      from={wishing.range?.lowest else 0}
      on.pick={wishing.set_highest(value)}
    />
    <IconButton
      icon={icons.x}
      label="Clear the range"
      disabled={wishing.range is none}
      on.click={wishing.set_range(none)}
    />
  </div>
  <button class="small" disabled={@of_phrase is none} on.click={wishing.set_range(@of_phrase)}>
    "Match the phrase"
  </button>
}

view NotePicker(label: Str, chosen: Note?, from: Note = 0, to: Note = max_note, on.pick: Note) {
  <label>
    {label}
    <select value={chosen} on.change={if value is some(note) { on.pick(note) }}>
      if chosen is none { <option value="">"Any"</option> }
      for note in 0..max_note + 1 {
        <option value={note} disabled={note < from or note > to}>
          {workshop.song.scale.note_name(note)}
        </option>
      }
    </select>
  </label>
}

view LengthField() {
  <div class="wish">
    <label>
      "Least length"
      <input
        inputmode="numeric"
        placeholder="Any"
        autocomplete="off"
        aria-describedby="length-hint"
        aria-invalid={wishing.is_length_refused}
        value={wishing.length_text}
        on.input={wishing.type_length(value)}
        on.change={wishing.enter_length(value)}
      />
    </label>
    <IconButton
      icon={icons.x}
      label="Clear the least length"
      disabled={wishing.length_text.is_empty() and wishing.least_length is none}
      on.click={wishing.enter_length("")}
    />
  </div>
  <p id="length-hint" class="muted">
    if not wishing.is_length_refused {
      "The fewest beats before it repeats."
    } else {
      <span class="refusal" role="alert">
        "Use a whole number from {min_length} to {max_length}."
      </span>
    }
  </p>
}
