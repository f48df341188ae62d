// The saved seasons that couldn't be read, which are kept until the scorer discards them.
import json
import storage
import ./rules/season { Season }
import ./store

// A save first copies any text that the store can't read to "season.unread", or if that's taken to
// "season.unread.2" and so on.
var stored = read_stored()
live other_tabs = storage.watch("season", on.outside_change: look_again())

pub live unreadable_now: Text? = if store.is_unreadable { @stored.get("season") } else { none }

pub live unread =
  Set.of(@stored.filter((key, _) => key != "season" or store.is_unreadable).values()).keys()

// A tab doesn't hear of its own saves, so the store calls this after each.
pub fn look_again() { @stored = read_stored() }

fn read_stored() -> Map<Text, Text> {
  var texts = Map<Text, Text>()
  for key in Storage.keys(:unsent) {
    if key == "season" or key.starts_with("season.unread") {
      texts[key] = Storage.get(:unsent, key) else continue
    }
  }

  texts
}

// This goes by what's stored now, since another tab may have saved a season in that text's place.
pub fn discard(text: Str) {
  for key, found in read_stored() {
    is_in_use = key == "season" and json.try_decode<Season>(found) is not none
    if found == text and not is_in_use { _ = Storage.set(:unsent, key, none) }
  }

  look_again()
  store.read_again()
}
