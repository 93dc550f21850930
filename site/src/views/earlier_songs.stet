// The songs that have been replaced, and a way back to each.
import widgets/dialog

import ../earlier
import ../rules/earlier_list { max_songs }
import ../rules/link_text
import ../rules/song { Song }
import ../rules/words
import ../sharing

const notes_shown = 8

pub view EarlierSongs(on.close) {
  fn choose(song: Song) {
    sharing.follow_link_to(song)
    on.close()
  }

  <dialog.Dialog aria-labelledby="earlier-title" on.close={on.close()}>
    <h2 id="earlier-title">"Earlier songs"</h2>
    if earlier.songs.is_empty() {
      <p>
        "There are none yet. If you change a song from a link, or work in a second tab, the song "
        "that was saved before is kept here, so that you can open it again."
      </p>
    } else {
      <p>"The last {max_songs} songs that were replaced are kept here, newest first."</p>
      <ul class="list">
        for song in earlier.songs key link_text.write(song) {
          <li>
            <button class="plain" on.click={choose(song)}>
              <strong>{first_notes(song)}</strong>
              " "
              <small class="muted">"{sizes(song)}, {song.scale.label}"</small>
            </button>
          </li>
        }
      </ul>
    }
    <footer><button on.click={on.close()}>"Close"</button></footer>
  </dialog.Dialog>
}

fn first_notes(song: Song) -> Text {
  List.filled_by(notes_shown, beat => song.scale.note_name(song.train.note_at(beat))).join(" ")
}

fn sizes(song: Song) -> Text {
  counts = song.train.wheels.map(wheel => wheel.teeth.size)
  "{if counts.size == 1 { "A wheel" } else { "Wheels" }} of {words.listed(counts)} teeth"
}
