import widgets/dialog
import widgets/shortcuts

import ../commands

pub view Help(on.close) {
  <dialog.Dialog aria-labelledby="help-title" on.close={on.close()}>
    <h2 id="help-title" tabindex="-1" autofocus>"How it works"</h2>
    <p>
      "On each beat, every wheel turns by one tooth. The levers add up the teeth on top, and the "
      "whistle plays that many steps up its scale."
    </p>
    <p>
      "Wheels of different sizes take a long time to line up again, so fourteen teeth can make a "
      "tune of eighty-four beats."
    </p>
    <p>
      "On the teeth and on Speed, a finger that first moves up or down scrolls the page, and changes "
      "nothing. A tap sets the tooth or the speed. So does a stroke that begins sideways, whichever "
      "way it goes afterward."
    </p>
    <p>
      "Tick Hold repeated notes, and equal notes in a row sound as one long blast, here and in the "
      "MIDI file. The wheels still turn on every beat, and the tune lasts just as long. Its first "
      "beat is always blown afresh."
    </p>
    <p>
      "Fitting works backward. Give it a phrase, and it looks for small wheels that add up to it. "
      "It leaves locked wheels alone, and puts a cross on each note that it misses."
    </p>
    <p>
      "Two wishes steer how the tune goes on: a range for its notes, and a least length before it "
      "repeats. Dashed lines show the range, and an arrowhead marks each note outside it. A wish "
      "changes no wheel until you fit. The phrase still comes first, then the range, then the "
      "length, and then the fewest teeth."
    </p>
    <p>
      "Another fit looks for a tune that you haven't been given yet, which plays as many of your "
      "notes and meets the same wishes. It may use more teeth. If it finds none, nothing changes."
    </p>
    <shortcuts.Sheet commands={commands.all}/>
    <footer><button on.click={on.close()}>"Close"</button></footer>
  </dialog.Dialog>
}
