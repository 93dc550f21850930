// Runs the train, a beat at a time.
import ./rules/cycle
import ./rules/holding
import ./rules/scale { Pitch }
import ./rules/train { Note }
import ./rules/wheel { Beat }
import ./speaker { Speaker, now }
import ./workshop

// Each note goes to the speaker this long before it's due, so that a busy page can't make it late.
const lead = 80ms
const audition_length = 220ms

pub var is_playing = false
pub var is_muted = false

// This doesn't go back to 0 when the tune repeats, since the wheels may not have lined up by then.
pub var beat: Beat = 0
var jumps = 0

data BeatTime { start: Duration, length: Duration }

// The beat that the running train has most recently begun.
var sounding: BeatTime? = none

data HeldNote { pitch: Pitch, start: Duration, end: Duration }

// The last note that was sent, if it's a held one that the next beat could carry on.
var held: HeldNote? = none

live train = workshop.song.train
pub live cycle_length = cycle.length(@train)
pub live beat_in_cycle = @beat % @cycle_length
pub live note = @train.note_at(@beat)

// How much of the current beat has gone by at this time, from 0 to 1.
pub fn part_of_beat(time: Duration) -> F64 {
  if not @is_playing { return 0.0 }
  BeatTime { start, length } = @sounding else return 0.0
  ((time - start).float_seconds() / length.float_seconds()).clamp(0.0, 1.0)
}

// A handler that will play only after a wait calls this first, while the browser still allows it.
pub fn get_ready() { Speaker.wake() }

pub fn play_from_start() {
  jump_to(0)
  play()
}

pub fn play() {
  recite.stop()
  Speaker.wake()
  @is_playing = true
}

fn pause() {
  @is_playing = false
  hush()
}

fn hush() {
  @held = none
  Speaker.hush()
}

pub fn toggle() {
  if @is_playing { pause() } else { play() }
}

pub fn toggle_mute() {
  @is_muted = not @is_muted
  if @is_muted { hush() }
}

pub fn jump_to(to: Beat) {
  @beat = to
  @jumps += 1
}

// Stops on a beat, and sounds it.
pub fn step_to(to: Beat) {
  pause()
  jump_to(to)
  audition(@note)
}

// Lets the player hear a note that they're working on, unless that would talk over the tune.
pub fn audition(heard: Note) {
  if @is_playing { return }
  Speaker.wake()
  blow(heard, audition_length, now())
}

// Plays some notes by themselves, with the train standing. A free beat is silent.
pub action recite(notes: List<Note?>) {
  restart if running

  pause()
  Speaker.wake()
  length = 1m / workshop.song.tempo
  var due = now() + lead / 2
  for wanted in notes {
    if wanted is some(heard) { blow(heard, length, due) }
    due += length
    await sleep_until(due - lead)
  }
}

// It's none while the whistle is muted.
fn pitch_of(heard: Note) -> Pitch? {
  if @is_muted { none } else { workshop.song.scale.pitch(heard) }
}

fn blow(heard: Note, length: Duration, at: Duration) {
  if pitch_of(heard) is some(pitch) { Speaker.blow(pitch, length, at) }
}

task keep_time {
  run while @is_playing
  restart on @jumps

  @sounding = none
  @held = none
  var next = @beat, due = now()
  loop {
    // After a stall, the tune goes on from where it was, and doesn't rush to catch up.
    due = max(due, now() + lead / 2)
    length = 1m / workshop.song.tempo
    await race(() => keep_sending(next, length, due), () => sleep_until(due))
    @beat = next
    @sounding = BeatTime { start: due, length }

    next += 1
    due += length
    await sleep_until(due - lead)
  }
}

// Sends a beat's note, and sends another in its place if it changes before it's due.
fn keep_sending(coming: Beat, length: Duration, due: Duration) {
  loop {
    sent = cue_for(coming)
    if sent is some(cue) { send(cue, length * cue.beats, due) }
    await until cue_for(coming) != sent
  }
}

// What the whistle is to play, from a beat to the end of its run.
data Cue { pitch: Pitch, beats: Int, is_held: Bool, may_join: Bool }

fn cue_for(coming: Beat) -> Cue? {
  song = workshop.song
  Cue {
    pitch: try pitch_of(@train.note_at(coming)),
    beats: holding.beats_from(song, coming, @cycle_length),
    is_held: song.is_held,
    may_join: song.is_held and coming % @cycle_length != 0,
  }
}

// A held note's end is set again on each of its beats, since the song may have changed under it.
fn send(cue: Cue, length: Duration, due: Duration) {
  if cue.may_join and @held is some(it) and it.pitch == cue.pitch and it.start < due <= it.end {
    @held = HeldNote { ..it, end: due + length }
    Speaker.move_end(due + length)
  } else if cue.is_held {
    @held = HeldNote { pitch: cue.pitch, start: due, end: due + length }
    Speaker.hold(cue.pitch, length, due)
  } else {
    @held = none
    Speaker.blow(cue.pitch, length, due)
  }
}

fn sleep_until(time: Duration) { await sleep(max(time - now(), 0s)) }
