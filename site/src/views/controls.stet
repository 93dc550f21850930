// The driver's controls, and the sum that's being played.
import icons { Icon }

import ../player
import ../rules/scale { Scale }
import ../target
import ../workshop
import ./icon_button { IconButton }
import ./paint { paint_of }
import ./speed { Speed }

pub view Controls() {
  <div class="controls">
    <div class="driving">
      <button class="primary go" on.click={player.toggle()}>
        <Icon name={if player.is_playing { icons.pause } else { icons.play }}/>
        if player.is_playing { "Pause" } else { "Play" }
      </button>
      <IconButton
        icon={icons.skip_back}
        label="Back to the first beat"
        on.click={player.jump_to(0)}
      />
      <IconButton
        icon={icons.step_forward}
        label="Step one beat"
        on.click={player.step_to(player.beat + 1)}
      />
      <IconButton
        icon={if player.is_muted { icons.volume_x } else { icons.volume_2 }}
        label={if player.is_muted { "Unmute" } else { "Mute" }}
        on.click={player.toggle_mute()}
      />
      <span class="divider"></span>
      <IconButton
        icon={icons.undo_2}
        label="Undo"
        disabled={not workshop.can_undo}
        on.click={workshop.go(:back)}
      />
      <IconButton
        icon={icons.redo_2}
        label="Redo"
        disabled={not workshop.can_redo}
        on.click={workshop.go(:forward)}
      />
    </div>
    <Sum/>
    <Settings/>
  </div>
}

view Sum() {
  <p class="sum">
    for index, wheel in workshop.song.train.wheels key index {
      if index > 0 { " + " }
      <b class={paint_of(index).class}>{wheel.height_at(player.beat)}</b>
    }
    " = "
    <b class="total">{player.note}</b>
    " → "
    <strong>{workshop.song.scale.note_name(player.note)}</strong>
  </p>
}

view Settings() {
  <div class="settings">
    <Speed/>
    <label>
      "Scale"
      <select value={workshop.song.scale} on.change={target.set_scale(value)}>
        for scale in Scale.all { <option value={scale.name}>{scale.label}</option> }
      </select>
    </label>
    <label class="hold">
      <input
        type="checkbox"
        checked={workshop.song.is_held}
        on.change={workshop.change(:set_held(checked))}
      />
      "Hold repeated notes"
    </label>
  </div>
}
