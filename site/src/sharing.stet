// Passes songs between people, as links and as files.
import browser
import router
import widgets/toasts

import ./earlier
import ./player
import ./rules/link_text
import ./rules/midi
import ./rules/song { Song }
import ./workshop

pub action copy_link() {
  skip if running

  address = "{window.origin}{window.location.pathname}#{link_text.write(workshop.song)}"
  if await Clipboard.write(address) {
    show_uncopied.stop()
    toasts.show("A link to this tune has been copied.", kind: :success)
  } else {
    show_uncopied(address)
  }
}

// Unlike a plain toast, this kind goes when its caller is stopped, so there's only ever one. It
// needs no button but its own ×.
action show_uncopied(address: Text) {
  restart if running

  text = "This browser wouldn't copy the link, which is:\n{address}"
  _ = await toasts.show_with_button(text, "", duration: 0s)
}

pub fn download_midi() {
  Files.download(Files.from_bytes("cog-railway.mid", "audio/midi", midi.file(workshop.song)))
}

pub fn follow_link_to(song: Song) { router.replace("/#{link_text.write(song)}") }

task open_link {
  restart on router.fragment()

  if router.fragment().is_empty() { return }
  if link_text.read(router.fragment()) is some(song) {
    way_back = if song == workshop.song { "" } else { " Undo brings back the one you had." }
    source = if earlier.songs.has(song) {
      "is one of your earlier songs"
    } else {
      "came from a link"
    }

    workshop.open(song)
    player.jump_to(0)
    toasts.show("This tune {source}.{way_back}")

    // Until its song is changed and saved, the link is what brings it back after a reload.
    await until workshop.committed != song
  } else {
    toasts.show("That link is damaged, so its tune couldn't be opened.", kind: :error)
  }

  // If the link stayed in the address now, a reload would open it again over the changes.
  router.replace("/")
}
