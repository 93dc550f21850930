// Writes one cycle of a song as a standard MIDI file.
import ./holding
import ./song { Song }

const ticks_per_beat: u8 = 96
const whistle_program: u8 = 78
const loudness: u8 = 90

pub fn file(song: Song) -> List<u8> {
  claim never panics

  events = track(song)
  var bytes = List<u8>()
  bytes.extend("MThd")
  bytes.put_be32(6)  // The length of the rest of this header.
  bytes.put_be16(0)  // The format that has a single track.
  bytes.put_be16(1)
  bytes.put_be16(ticks_per_beat)
  bytes.extend("MTrk")
  bytes.put_be32(u32(events.size))
  bytes.extend(events)
  bytes
}

// Each event begins with the number of ticks since the one before.
fn track(song: Song) -> List<u8> {
  micros = 60_000_000 / song.tempo
  var events = List<u8>()
  events.extend([0, 0xFF, 0x51, 3, u8.wrap(micros >> 16), u8.wrap(micros >> 8), u8.wrap(micros)])
  events.extend([0, 0xC0, whistle_program])
  for blast in holding.blasts(song) {
    pitch = u8(song.scale.pitch(blast.note))
    events.extend([0, 0x90, pitch, loudness])
    events.extend(delay(blast.beats * ticks_per_beat))
    events.extend([0x80, pitch, 0])
  }

  events.extend([0, 0xFF, 0x2F, 0])
  events
}

// A number of ticks is written seven bits to a byte, and each byte but the last has its top bit
// set.
fn delay(ticks: Size) -> List<u8> {
  claim result.size <= 9  // So the track's length fits in its header.

  var bytes: List<u8> = [u8(ticks % 128)], rest = ticks / 128
  while rest > 0 {
    bytes.insert(0, u8(128 + rest % 128))
    rest /= 128
  }

  bytes
}
