// The target phrase, as it's typed and drawn.
import ./player
import ./rules/notation { Problem }
import ./rules/phrase { Phrase }
import ./rules/scale { Scale }
import ./rules/song { Change }
import ./rules/train { Note }
import ./workshop

// What's been typed, the scale that it was read in, and the song's phrase just afterward. The text
// and the phrase differ if there's a mistake.
data Draft { text: Text, scale: Scale, phrase: Phrase }

var draft: Draft? = none

pub live phrase = workshop.song.phrase
pub live misses = @phrase.misses(workshop.song.train)

// A draft is set aside while the phrase or the scale has been changed in some other way.
live typed: Text? = if @draft is some(it) and is_current(it) { it.text } else { none }
pub live text = @typed else notation.write(@phrase, workshop.song.scale)
pub live problem = problem_in(workshop.song.scale)

// Unless a mistake is on show, the field says just what's marked and fitted.
tested claim if @problem is none { reading(@text, workshop.song.scale) == @phrase }

fn is_current(it: Draft) -> Bool { it.phrase == @phrase and it.scale == workshop.song.scale }

fn reading(text: Str, scale: Scale) -> Phrase? {
  notation.read(text, scale) catch _ { return none }
}

pub fn problem_in(scale: Scale) -> Problem? {
  _ = notation.read(try @typed, scale) catch problem { return problem }
  none
}

pub fn type_text(text: Str) {
  scale = workshop.song.scale
  read = reading(text, scale) else copy @phrase
  workshop.preview(:set_phrase(read))
  @draft = Draft { text, scale, phrase: read }
  workshop.commit_typing()
}

// A mistake stays in the field until it's mended.
pub fn finish_typing() {
  // A stroke begins just before the field hears that it's been left, and mustn't be settled here.
  if @typed is none { return }
  workshop.settle_phrase()
  if @problem is none { @draft = none }
}

// A draft that this sets aside is kept, for Undo to bring back. Any other would hide the change.
fn overrule_draft(change: Change) {
  workshop.preview(change)
  if @typed is not none { @draft = none }
}

// Text that was wrong in the old scale may be right in the new one.
pub fn set_scale(scale: Scale) {
  workshop.settle()
  pending = if @problem is not none { copy @typed } else { none }
  overrule_draft(:set_scale(scale))
  if pending is some(text) { type_text(text) }
  workshop.settle()
  finish_typing()
}

pub fn draw(beat: Int, note: Note?) {
  if note != @phrase.targets[beat] { overrule_draft(:set_target(beat, note)) }
  if note is some(heard) { player.audition(heard) }
}

pub fn hear() { player.recite(@phrase.targets[..@phrase.length()]) }

pub fn replace(phrase: Phrase, scale: Scale) {
  player.recite.stop()
  workshop.settle()
  overrule_draft(:set_phrase(phrase))
  overrule_draft(:set_scale(scale))
  workshop.settle()
}
