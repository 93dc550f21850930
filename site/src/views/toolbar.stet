// The buttons beside the page's title.
import icons { Icon }

import ../commands
import ../sharing

pub view Toolbar() {
  <div class="toolbar">
    <button class="ghost small" on.click={commands.set_help_open(true)}>
      <Icon name={icons.circle_question_mark}/>
      "How it works"
    </button>
    <button class="ghost small" on.click={sharing.copy_link()}>
      <Icon name={icons.link}/>
      "Copy link"
    </button>
    <button class="ghost small" on.click={sharing.download_midi()}>
      <Icon name={icons.download}/>
      "Save MIDI"
    </button>
  </div>
}
