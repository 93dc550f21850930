// The well-known phrases that can be picked.
import ../rules/openings { Opening }
import ../target
import ../workshop

pub view OpeningButtons() {
  <div class="openings" role="group" aria-label="Phrases to try">
    for opening in Opening.all {
      <button
        class="small"
        aria-pressed={target.phrase == opening.phrase() and workshop.song.scale == opening.scale}
        on.click={target.replace(opening.phrase(), opening.scale)}
      >
        {opening.label}
      </button>
    }
  </div>
}
