// The whole tune as a mountain range, with the length of its cycle.
import icons

import ../player
import ../rules/cycle
import ../rules/range
import ../rules/wheel { Beat }
import ../rules/words { beats }
import ../wishing
import ../workshop
import ./icon_button { IconButton }
import ./pile { Pile }
import ./range_marks { RangeBand, StrayMark }

// A longer tune is shown a stretch at a time.
const stretch = 96

live train = workshop.song.train
live lap_start = player.beat - player.beat_in_cycle
live stretch_start = player.beat_in_cycle / stretch * stretch

pub view Tune() {
  <section class="tune" aria-labelledby="cycle">
    <header>
      <h2 id="cycle">"Repeats after " <b>{beats(player.cycle_length)}</b></h2>
      <p class="muted reason">{reason()}</p>
      <Position/>
    </header>
    <Strip first={@lap_start + @stretch_start} beats_left={player.cycle_length - @stretch_start}/>
    <Compass/>
  </section>
}

view Compass() {
  live notes = range.of_tune(@train)
  live scale = workshop.song.scale

  <p class="muted compass">
    "Lowest note "
    <b>{@scale.note_name(@notes.lowest)}</b>
    ", highest "
    <b>{@scale.note_name(@notes.highest)}</b>
  </p>
}

fn reason() -> Text {
  sizes = words.listed(@train.wheels.map(wheel => wheel.teeth.size))
  turn = cycle.full_turn(@train)
  wheels = if @train.wheels.size == 1 {
    "A wheel of {sizes} teeth comes round every {beats(turn)}"
  } else {
    "Wheels of {sizes} teeth line up every {beats(turn)}"
  }

  time = words.running_time(player.cycle_length, workshop.song.tempo)
  sooner = if player.cycle_length < turn { ", but the notes repeat sooner" } else { "" }
  "{wheels}{sooner}. The tune lasts {time}."
}

view Position() {
  <div class="position">
    <span>
      "Beat {(player.beat_in_cycle + 1).with_commas()} of {player.cycle_length.with_commas()}"
    </span>
    if player.cycle_length > stretch {
      <IconButton
        icon={icons.chevron_left}
        label="Earlier beats"
        disabled={@stretch_start == 0}
        on.click={player.jump_to(@lap_start + @stretch_start - stretch)}
      />
      <IconButton
        icon={icons.chevron_right}
        label="Later beats"
        disabled={@stretch_start + stretch >= player.cycle_length}
        on.click={player.jump_to(@lap_start + @stretch_start + stretch)}
      />
    }
  </div>
}

// The beats after `beats_left` are the tune coming round again, and are drawn faintly.
view Strip(first: Beat, beats_left: Int) {
  live highest = List.filled_by(stretch, column => @train.note_at(first + column)).max() else 0

  // A range has to fit too, with a step to spare for its marks.
  live top = if wishing.range is some(wanted) {
    max(@highest, wanted.highest) + 1
  } else {
    @highest
  }

  <div
    class="strip"
    role="slider"
    tabindex="0"
    aria-label="Place in the tune"
    aria-valuemin="1"
    aria-valuemax={player.cycle_length}
    aria-valuenow={player.beat_in_cycle + 1}
    on.keydown.left.prevent={go_to(max(player.beat - 1, 0))}
    on.keydown.right.prevent={go_to(player.beat + 1)}
    style.--steps={max(@top, 7)}
  >
    for column in 0..stretch {
      <div
        class="beat"
        role="presentation"
        class.again={column >= beats_left}
        class.repeat={column >= beats_left and (column - beats_left) % player.cycle_length == 0}
        class.now={first + column == player.beat}
        on.click={go_to(first + column)}
      >
        <Pile train={@train} beat={first + column}/>
        <StrayMark note={@train.note_at(first + column)}/>
      </div>
    }
    <RangeBand/>
  </div>
}

fn go_to(beat: Beat) {
  if player.is_playing { player.jump_to(beat) } else { player.step_to(beat) }
}
