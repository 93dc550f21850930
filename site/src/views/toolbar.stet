// The buttons beside the page's title.
import icons { Icon }

import ../commands
import ../sharing
import ./earlier_songs { EarlierSongs }

pub view Toolbar() {
  var is_list_open = false

  <div class="toolbar">
    <button class="ghost small" on.click={commands.set_help_open(true)}>
      <Icon name={icons.circle_question_mark}/>
      "How it works"
    </button>
    <button class="ghost small" on.click={sharing.copy_link()}>
      <Icon name={icons.link}/>
      "Copy link"
    </button>
    <button class="ghost small" on.click={@is_list_open = true}>
      <Icon name={icons.history}/>
      "Earlier songs"
    </button>
    <button class="ghost small" on.click={sharing.download_midi()}>
      <Icon name={icons.download}/>
      "Save MIDI"
    </button>
  </div>
  if @is_list_open { <EarlierSongs on.close={@is_list_open = false}/> }
}
