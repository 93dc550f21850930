// A grid of the first beats, which shows each target against what the wheels play there.
import icons { Icon }

import ../player
import ../rules/phrase { max_beats }
import ../rules/stroke { Cell }
import ../rules/train { Note }
import ../rules/wheel { Beat, max_height }
import ../target
import ../wishing
import ../workshop
import ./brush { Brush }
import ./pile { Pile }
import ./range_marks { RangeBand, StrayMark }

live train = workshop.song.train
live scale = workshop.song.scale

live highest_asked =
  max(target.phrase.targets.filter_map(it => it).max() else 0, wishing.range?.highest else 0)

live needed_top = max(max_height * @train.wheels.size, @highest_asked)

// The rows keep still during a stroke, or the pointer would find itself on another note.
var top_during_stroke: Int? = none
live top_note = @top_during_stroke else @needed_top

// There's a row for each note, and one below them for leaving a beat free.
live rows = @top_note + 2

fn paint(cell: Cell) {
  @top_during_stroke = @top_note
  target.draw(cell.column, Note.of(cell.level - 1))
}

pub view Roll() {
  <div class="roll" style.--rows={@rows}>
    <div class="names" aria-hidden="true">
      for note in reverse 0..@top_note + 1 {
        <span class.root={@scale.is_root(note)}>{@scale.note_name(note)}</span>
      }
      <span>"free"</span>
    </div>
    <Brush
      class="grid"
      columns={max_beats}
      levels={@rows}
      pans_sideways={true}
      on.paint={paint(value)}
      on.release={@top_during_stroke = none}
    >
      for beat, wanted in target.phrase.targets key beat { <Column beat={beat} wanted={wanted}/> }
      <RangeBand/>
    </Brush>
    <div class="numbers" aria-hidden="true">
      for beat in 0..max_beats { <span>{beat + 1}</span> }
    </div>
  </div>
}

view Column(beat: Beat, wanted: Note?) {
  live played = @train.note_at(beat)

  <div class="column" class.now={beat == player.beat_in_cycle}>
    <div class="footing"><Pile train={@train} beat={beat}/></div>
    <span class="played" style.--note={@played}></span>
    <StrayMark note={@played}/>
    if wanted is some(note) {
      is_missed = target.misses.has(beat)
      if is_missed {
        <span
          class="gap"
          style.--note={min(note, @played)}
          style.--size={(note - @played).abs()}
        ></span>
      }
      <span
        class="target"
        class.missed={is_missed}
        role="img"
        aria-label="Beat {beat + 1}, {@scale.note_name(note)}, {if is_missed { "missed" } else { "played" }}"
        style.--note={note}
      >
        <Icon name={if is_missed { icons.x } else { icons.check }}/>
      </span>
    } else {
      <span class="free"></span>
    }
  </div>
}
