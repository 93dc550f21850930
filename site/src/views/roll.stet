// A grid of the first beats, which shows each target against what the wheels play there.
import icons { Icon }

import ../player
import ../rules/phrase { max_beats }
import ../rules/train { Note }
import ../rules/wheel { Beat, max_height }
import ../target
import ../workshop
import ./brush { Brush }
import ./pile { Pile }

live train = workshop.song.train
live scale = workshop.song.scale

live top_note =
  max(max_height * @train.wheels.size, target.phrase.targets.filter_map(it => it).max() else 0)

// There's a row for each note, and one below them for leaving a beat free.
live rows = @top_note + 2

pub view Roll() {
  <div class="roll" style.--rows={@rows}>
    <div class="names" aria-hidden="true">
      for note in reverse 0..@top_note + 1 {
        <span class.root={@scale.is_root(note)}>{@scale.note_name(note)}</span>
      }
      <span>"free"</span>
    </div>
    <Brush
      class="grid"
      columns={max_beats}
      levels={@rows}
      on.paint={target.draw(value.column, Note.of(value.level - 1))}
    >
      for beat, wanted in target.phrase.targets key beat { <Column beat={beat} wanted={wanted}/> }
    </Brush>
    <div class="numbers" aria-hidden="true">
      for beat in 0..max_beats { <span>{beat + 1}</span> }
    </div>
  </div>
}

view Column(beat: Beat, wanted: Note?) {
  live played = @train.note_at(beat)

  <div class="column" class.now={beat == player.beat_in_cycle}>
    <div class="footing"><Pile train={@train} beat={beat}/></div>
    <span class="played" style.--note={@played}></span>
    if wanted is some(note) {
      is_missed = target.misses.has(beat)
      if is_missed {
        <span
          class="gap"
          style.--note={min(note, @played)}
          style.--size={(note - @played).abs()}
        ></span>
      }
      <span
        class="target"
        class.missed={is_missed}
        role="img"
        aria-label="Beat {beat + 1}, {@scale.note_name(note)}, {if is_missed { "missed" } else { "played" }}"
        style.--note={note}
      >
        <Icon name={if is_missed { icons.x } else { icons.check }}/>
      </span>
    } else {
      <span class="free"></span>
    }
  </div>
}
