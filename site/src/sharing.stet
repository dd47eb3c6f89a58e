// Links that hold a song after their "#".
import browser
import router
import widgets/toasts
import ./rules/song_text
import ./saving
import ./studio

task follow_address {
  restart on router.fragment(), router.arrival

  // The page's own link is for the song that's on the board, though another may match it.
  if router.arrival == :replaced { return }
  if router.fragment().is_empty() {
    studio.open(saving.opening_work)
  } else if song_text.read(router.fragment()) is some(song) {
    studio.open(saving.linked_work(song))
  } else {
    toasts.show(
      "That link is damaged, so its song couldn’t be opened.",
      kind: :error,
      duration: 10s,
    )
  }
}

pub action copy_link() {
  skip if running

  text = song_text.write(studio.song)
  contents = if studio.challenge is none {
    "this tune and its gates"
  } else {
    "the gates and your own tune, but not the sea’s"
  }

  router.replace("#{text}")
  if await Clipboard.write(window.location.href) {
    toasts.show("Copied a link to {contents}.", kind: :success)
  } else {
    toasts.show("This browser wouldn’t copy the link, but it’s in the address bar.")
  }
}
