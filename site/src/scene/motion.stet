// How far the picture has moved since the last beat.
import ../player
import ../speaker { now }
import ./linkage

const distance_per_beat = 42.0

var frame_time = 0s
var is_calm = Window.matches_media("(prefers-reduced-motion: reduce)")

task follow_frames {
  run while player.is_playing and not @is_calm

  loop {
    _ = await Window.next_frame()
    @frame_time = now()
  }
}

// The part of this beat that has gone by, from 0 to 1.
pub live progress = player.part_of_beat(@frame_time)

// The wheels rest while the note sounds, and then click round in time for the next.
pub live wheel_turn = linkage.ease(@progress, 0.4, 1.0)

pub live distance = if @is_calm { 0.0 } else { (F64(player.beat) + @progress) * distance_per_beat }
