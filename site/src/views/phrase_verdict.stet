// Says how many of the phrase's notes the wheels play, and which they miss.
import ../target
import ../workshop
import ./advice { advice }

pub view PhraseVerdict() {
  live wanted = target.phrase.note_count()
  live missed = target.misses.size

  <div class="verdict" class.perfect={@wanted > 0 and @missed == 0} class.flawed={@missed > 0}>
    <p role="status">
      if @wanted == 0 {
        "There's no phrase yet."
      } else {
        "The wheels play {@wanted - @missed} of {@wanted.with_noun("note", "notes")}."
      }
    </p>
    if @missed > 0 {
      <ul class="misses" aria-label="Missed notes" tabindex="0">
        for beat in target.misses { <li>{describe_miss(beat)}</li> }
      </ul>
    }
    if advice() is some(text) { <p class="advice">{text}</p> }
  </div>
}

fn describe_miss(beat: Int) -> Text {
  wanted = target.phrase.targets[beat] else panic("only a target can be missed")
  played = workshop.song.train.note_at(beat)
  scale = workshop.song.scale
  "Beat {beat + 1} plays {scale.note_name(played)}, not {scale.note_name(wanted)}"
}
