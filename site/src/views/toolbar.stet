// The buttons that act on the whole season.
import browser
import icons { Icon }
import json
import uploads
import widgets/dialog
import widgets/toasts
import ../rules/season { Season }
import ../store
import ./new_season { NewSeason }

pub view Toolbar() {
  var is_starting = false

  <div class="toolbar dark">
    <button
      class="ghost icon"
      aria-label="Undo"
      data-tip="Undo"
      disabled={not store.can_undo}
      on.click={store.step_back()}
    >
      <Icon name={icons.undo_2}/>
    </button>
    <button
      class="ghost icon"
      aria-label="Redo"
      data-tip="Redo"
      disabled={not store.can_redo}
      on.click={store.step_forward()}
    >
      <Icon name={icons.redo_2}/>
    </button>
    <button
      class="ghost icon"
      aria-label="Download the season"
      data-tip="Download the season"
      on.click={download()}
    >
      <Icon name={icons.download}/>
    </button>
    <uploads.FileButton
      class="ghost icon"
      aria-label="Open a season"
      data-tip="Open a season"
      accept=".json"
      multiple={false}
      on.files={for file in value { open_file(file) }}
    >
      <Icon name={icons.folder_open}/>
    </uploads.FileButton>
    <button class="small" class.primary={store.is_example} on.click={@is_starting = true}>
      if store.is_example { "Start your own" } else { "New season" }
    </button>
  </div>
  if @is_starting { <NewSeason on.close={@is_starting = false}/> }
}

fn download() {
  Files.download(File([json.encode(store.saved)], "iceboat-season-{store.saved.latest().day}.json"))
}

action open_file(file: File) {
  queue if running

  text = await Files.read_text(file)
  opened = json.try_decode<Season>(text else "") else {
    toasts.show("That file isn't a season from this page, so nothing was changed.", kind: :error)
    return
  }

  detail =
    "It replaces the season that's in this browser. Download that first if you want to keep it."
  if await dialog.confirm("Open the season of {opened.club}?", detail: detail, accept: "Open it") {
    store.start_over(opened, :board)
  }
}
