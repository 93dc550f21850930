// Plays the whistle through the browser. It's behind a port so that tests can listen.
import browser

import ./rules/scale { Pitch }
import ./rules/synth

var opened = Clock.monotonic()

// Notes are timed from when the page opened.
pub fn now() -> Duration { Clock.monotonic() - @opened }

pub port Speaker {
  // A browser allows sound only after a click or a key press, so a handler has to call this first.
  wake()

  // There's one whistle, so a note cuts off any that was sent before it.
  blow(pitch: Pitch, length: Duration, at: Duration)

  // This is like `blow`, but for a note that may be long, and whose end can be moved.
  hold(pitch: Pitch, length: Duration, at: Duration)

  // The last note that was sent has to be a held one, which hasn't ended or been cut off.
  move_end(to: Duration)

  // Cuts off whatever has been sent.
  hush()
}

pub data WebSpeaker {}

pub WebSpeaker is Speaker {
  fn wake(self) { open_output() }

  fn blow(self, pitch: Pitch, length: Duration, at: Duration) { schedule(pitch, length, at) }

  fn hold(self, pitch: Pitch, length: Duration, at: Duration) { schedule_held(pitch, length, at) }

  fn move_end(self, to: Duration) { release_at(to) }

  fn hush(self) { cut_off_now() }
}

data Output { context: AudioContext, input: GainNode }

var output: Output? = none

fn open_output() {
  if @output is none and window.supports("AudioContext") { @output = new_output() }
  if @output is some(it) and it.context.state != :running { resume(it.context) }
}

action resume(context: AudioContext) {
  overlap if running

  // If the browser refuses, the train runs in silence, and the next press tries again.
  await context.resume() catch _ {}
}

// The whistle is heard directly, and also by way of the valley, which differs for each ear.
fn new_output() -> Output {
  context = AudioContext()
  input = GainNode(context, gain: 0.8)
  ears = [1, 2].map(seed => synth.valley(seed, 2.0, context.sample_rate))
  valley = ConvolverNode(context, buffer: buffer_of(context, ears))
  echo = GainNode(context, gain: 0.45)
  input.connect(context.destination)
  input.connect(valley)
  valley.connect(echo)
  echo.connect(context.destination)
  Output { context, input }
}

fn schedule(pitch: Pitch, length: Duration, at: Duration) {
  Output { context, .. } = @output else return
  samples = synth.whistle(pitch, length.float_seconds(), context.sample_rate)
  begin(AudioBufferSourceNode(context, buffer: buffer_of(context, [samples])), length, at)
}

data Loop { buffer: AudioBuffer, start: F64 }

// A loop serves for every length, so each pitch is worked out only once.
var loops = Map<Pitch, Loop>()

fn schedule_held(pitch: Pitch, length: Duration, at: Duration) {
  Output { context, .. } = @output else return
  if not @loops.has(pitch) { @loops[pitch] = new_loop(context, pitch) }
  Loop { buffer, start } = @loops.get(pitch) else panic("it has just been made")
  source = AudioBufferSourceNode(
    context,
    buffer: buffer,
    loop_value: true,
    loop_start: start,
    loop_end: buffer.duration,
  )
  begin(source, length, at)
  release_at(at + length)
}

fn new_loop(context: AudioContext, pitch: Pitch) -> Loop {
  held = synth.held_whistle(pitch, context.sample_rate)
  Loop {
    buffer: buffer_of(context, [held.samples]),
    start: F64(held.loop_start) / context.sample_rate,
  }
}

const release_seconds = 0.05

// A loop has no end of its own, so its valve gives it one.
fn release_at(end: Duration) {
  Output { context, .. } = @output else return
  edit voice = @voices[@voices.size - 1]
  voice.end = audio_time(context, end)
  voice.source.stop(voice.end)

  // The valve may have begun to close for the end that it had before.
  (gain, time) = (voice.valve.gain, context.current_time)
  _ = gain.cancel_scheduled_values(time)
  _ = gain.set_target_at_time(1.0, time, fade_seconds)
  _ = gain.set_target_at_time(0.0, max(voice.end - release_seconds, time), release_seconds / 5.0)
}

fn begin(source: AudioBufferSourceNode, length: Duration, at: Duration) {
  Output { context, input } = @output else return
  valve = GainNode(context)
  source.connect(valve)
  valve.connect(input)

  start = audio_time(context, at)
  cut_off(start)
  source.start(start)
  @voices.retain(voice => voice.end > context.current_time)
  @voices.push(Voice { source, valve, start, end: start + length.float_seconds() })
}

// A note that's sounding or waiting to, with its times on the audio clock.
data Voice { source: AudioBufferSourceNode, valve: GainNode, start: F64, end: F64 }

var voices: List<Voice> = []

const fade_seconds = 0.005
const silent_after_seconds = 0.1

// A note that has begun by then is faded, since stopping it would click.
fn cut_off(time: F64) {
  for edit voice in @voices {
    if voice.start >= time {
      voice.stop_by(time)
    } else {
      _ = voice.valve.gain.set_target_at_time(0.0, time, fade_seconds)
      voice.stop_by(time + silent_after_seconds)
    }
  }
}

// A source goes by the last stop that it's given, so a later one would bring it back.
fn Voice.stop_by(edit self, time: F64) {
  if time >= @end { return }
  @end = time
  @source.stop(time)
}

fn buffer_of(context: AudioContext, channels: [List<F32>]) -> AudioBuffer {
  buffer = context.create_buffer(channels.size, channels[0].size, context.sample_rate)
  for channel, samples in channels { buffer.copy_to_channel(samples, channel) }
  buffer
}

const max_drift_seconds = 0.03

// How many seconds the audio clock is ahead of the page's.
var offset = 0.0

// The audio clock moves in jumps, so reading it for each note would make the beat uneven. It's read
// afresh only once the two clocks have drifted apart.
fn audio_time(context: AudioContext, at: Duration) -> F64 {
  measured = context.current_time - now().float_seconds()
  if (measured - @offset).abs() > max_drift_seconds { @offset = measured }
  max(at.float_seconds() + @offset, context.current_time)
}

fn cut_off_now() {
  if @output is some(it) { cut_off(it.context.current_time) }
}
