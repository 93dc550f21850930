// The bench, which has a card for each wheel.
import icons { Icon }

import ../rules/wheel { Wheel, max_teeth, min_teeth }
import ../workshop
import ./icon_button { IconButton }
import ./paint { paint_of }
import ./teeth { Teeth }

const double_click_ms = 500.0

var removed_at: F64? = none

pub view Wheels() {
  <section class="bench" aria-labelledby="wheels-title">
    <header>
      <h2 id="wheels-title">"The wheels"</h2>
      <p class="muted">"Drag over the teeth to file them. A locked wheel never changes."</p>
      <button
        class="small shuffle"
        disabled={workshop.is_all_locked}
        on.click={workshop.shuffle_wheels()}
      >
        <Icon name={icons.dices}/>
        "Surprise me"
      </button>
    </header>
    <div class="cards" tabindex="-1">
      for index, wheel in workshop.song.train.wheels key index {
        <WheelCard index={index} wheel={wheel}/>
      }
      if workshop.song.train.can_add() {
        <button class="add" on.click={workshop.change(:add_wheel)}>
          <Icon name={icons.plus}/>
          "Add a wheel"
        </button>
      }
    </div>
  </section>
}

fn press_lock(index: Int) {
  workshop.set_locked(index, not workshop.song.train.wheels[index].is_locked)
}

// The next card slides under the pointer, where it would get the second half of a double click.
// A key's press has no clicks, and always counts.
fn press_remove(event: PointerEvent, index: Int) {
  is_soon = @removed_at is some(time) and event.time_stamp - time <= double_click_ms
  if is_soon and event.click_count > 0 { return }
  @removed_at = event.time_stamp
  workshop.change(:remove_wheel(index))
}

view WheelCard(index: Int, wheel: Wheel) {
  live name = "{paint_of(index).name} wheel"
  live count = wheel.teeth.size

  <article class="wheel {paint_of(index).class}" class.locked={wheel.is_locked}>
    <header>
      <h3>"{paint_of(index).label} wheel"</h3>
      <IconButton
        icon={icons.rotate_cw}
        label="Turn the {@name} one beat later"
        disabled={wheel.is_locked}
        on.click={workshop.change(:turn(index))}
      />
      <IconButton
        icon={icons.trash_2}
        label="Remove the {@name}"
        disabled={not workshop.song.train.can_remove(index)}
        on.click={press_remove(event, index)}
      />
    </header>
    <Teeth index={index} wheel={wheel}/>
    <footer>
      <IconButton
        icon={icons.minus}
        label="Take a tooth off the {@name}"
        disabled={wheel.is_locked or @count == min_teeth}
        on.click={workshop.change(:resize(index, @count - 1))}
      />
      <span class="tooth-count">"{@count} teeth"</span>
      <IconButton
        icon={icons.plus}
        label="Add a tooth to the {@name}"
        disabled={wheel.is_locked or @count == max_teeth}
        on.click={workshop.change(:resize(index, @count + 1))}
      />
      <button
        class="ghost small lock"
        aria-label="Lock the {@name}"
        aria-pressed={wheel.is_locked}
        on.click={press_lock(index)}
      >
        <Icon name={if wheel.is_locked { icons.lock } else { icons.lock_open }}/>
        if wheel.is_locked { "Locked" } else { "Lock" }
      </button>
    </footer>
  </article>
}
