// Draws the range that's wished for, over a row of beats. The parent sets --step, which is the
// height of a step of the scale, and --ground, which is how far up it draws a sum of 0.
import ../rules/train { Note }
import ../wishing
import ../workshop

pub view RangeBand() {
  range = wishing.range else return
  scale = workshop.song.scale

  <span
    class="band"
    role="img"
    aria-label="Range {scale.note_name(range.lowest)} to {scale.note_name(range.highest)}"
    style.--lowest={range.lowest}
    style.--highest={range.highest}
  ></span>
}

// An arrowhead on a note that's outside, which points the way that it has strayed.
pub view StrayMark(note: Note) {
  if wishing.range is some(range) and not range.has(note) {
    <span class="stray" class.below={note < range.lowest} style.--note={note}></span>
  }
}
