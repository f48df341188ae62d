// Warns of each saved season that couldn't be read, until the scorer discards it.
import browser
import ../rescue

pub view UnreadSeasons() {
  for at, text in rescue.unread key at {
    <div class="alert warning unread" role="alert">
      <p>
        if text == rescue.unreadable_now {
          "The season saved in this browser couldn't be read, so this is the example. If you have a downloaded copy, open that."
        } else {
          "A season that was saved in this browser couldn't be read, and has been set aside."
        }
        " The unreadable text is kept until you discard it."
      </p>
      <div class="row">
        <button class="small" on.click={Files.download(File([text], "iceboat-season-unread.txt"))}>
          "Download its text"
        </button>
        <button class="small danger" on.click={rescue.discard(text)}>"Discard it for good"</button>
      </div>
    </div>
  }
}
