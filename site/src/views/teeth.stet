// A wheel's teeth, unrolled into a row of sliders that one stroke can file.
import ../player
import ../rules/wheel { Height, Wheel, max_height }
import ../workshop
import ./brush { Brush }
import ./paint { paint_of }

const levels = max_height + 1

pub view Teeth(index: Int, wheel: Wheel) {
  <Brush
    class="teeth"
    class.fixed={wheel.is_locked}
    columns={wheel.teeth.size}
    levels={levels}
    pans_sideways={wheel.is_locked}
    on.paint={file(index, value.column, value.level)}
  >
    for tooth, height in wheel.teeth key tooth {
      <div
        class="tooth"
        class.current={tooth == wheel.tooth_at(player.beat)}
        role="slider"
        tabindex="0"
        aria-label="{paint_of(index).label} tooth {tooth + 1}"
        aria-orientation="vertical"
        aria-valuemin="0"
        aria-valuemax={max_height}
        aria-valuenow={height}
        aria-readonly={wheel.is_locked}
        on.keydown={file_by_key(event, index, tooth, height)}
      >
        <span style.height="{F64(height + 1) * 100.0 / F64(levels)}%">{height}</span>
      </div>
    }
  </Brush>
}

fn file(index: Int, tooth: Int, height: Height) {
  wheel = workshop.song.train.wheels[index]
  if wheel.is_locked { return }

  // Undo can make a wheel smaller in the middle of a stroke.
  if tooth >= wheel.teeth.size { return }
  workshop.preview(:file(index, tooth, height))

  // A standing train rolls to put this tooth under the lever, so the change is seen and heard.
  if not player.is_playing {
    player.step_to(player.beat - wheel.tooth_at(player.beat) + tooth)
  }
}

fn file_by_key(event: KeyEvent, index: Int, tooth: Int, height: Height) {
  if event.ctrl or event.meta or event.alt { return }
  wanted = match event.key {
    "ArrowUp" | "ArrowRight" => height + 1
    "ArrowDown" | "ArrowLeft" => height - 1
    "Home" => 0
    "End" => max_height
    else => event.key.parse_digits(10) else return
  }

  event.prevent_default()
  file(index, tooth, Height.of(wanted) else return)
  workshop.settle()
}
