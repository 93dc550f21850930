// The buttons that act on the whole song.
import icons { Icon }

import ../sharing
import ../workshop
import ./icon_button { IconButton }

pub view Toolbar() {
  <div class="toolbar">
    <IconButton
      icon={icons.undo_2}
      label="Undo"
      disabled={not workshop.can_undo}
      on.click={workshop.go_back()}
    />
    <IconButton
      icon={icons.redo_2}
      label="Redo"
      disabled={not workshop.can_redo}
      on.click={workshop.go_forward()}
    />
    <button class="ghost small" on.click={sharing.copy_link()}>
      <Icon name={icons.link}/>"Copy link"
    </button>
    <button class="ghost small" on.click={sharing.download_midi()}>
      <Icon name={icons.download}/>"Save MIDI"
    </button>
  </div>
}
