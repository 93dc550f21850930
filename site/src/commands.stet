// The keyboard's shortcuts.
import browser
import widgets/shortcuts { Command }

import ./fitting
import ./player
import ./workshop

pub type Action = play | step | rewind | mute | surprise | fit | undo | redo | help

pub const all: List<Command<Action>> = [
  Command { id: :play, label: "Play or pause", keys: "space" },
  Command { id: :step, label: "Step one beat", keys: "n" },
  Command { id: :rewind, label: "Back to the first beat", keys: "b" },
  Command { id: :mute, label: "Mute or unmute", keys: "m" },
  Command { id: :surprise, label: "Surprise me", keys: "s" },
  Command { id: :fit, label: "Fit the wheels", keys: "f" },
  Command { id: :undo, label: "Undo", keys: "mod+z" },
  Command { id: :redo, label: "Redo", keys: "mod+shift+z" },
  Command { id: :help, label: "How it works", keys: "?" },
]

pub var is_help_open = false
var listener = shortcuts.Listener()

pub fn set_help_open(is_open: Bool) { @is_help_open = is_open }

pub fn press(event: KeyEvent) {
  // Space is also how the keyboard presses a button or ticks a box.
  if event.key == " "
      and document.query_selector("button:focus, [type=checkbox]:focus") is not none {
    return
  }

  chosen = @listener.press(event, all) else return
  if event.repeat and chosen is not :step | :undo | :redo { return }
  match chosen {
    :play => player.toggle()
    :step => player.step_to(player.beat + 1)
    :rewind => player.jump_to(0)
    :mute => player.toggle_mute()
    :surprise => workshop.shuffle_wheels()
    :fit => fitting.run()
    :undo => workshop.go(:back)
    :redo => workshop.go(:forward)
    :help => @is_help_open = true
  }
}
