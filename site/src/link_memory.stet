// What the browser remembers so that a link that's loaded again doesn't undo a rename or a removal.
// The link may be in the history of any tab, even one that was asleep or closed at the time.
//
// It takes two memories. Only `seen` says which display a link stood for, so only it can follow a
// rename. But it's the tab's own, so it lacks a link that this tab couldn't save, and a restored
// tab may have lost it. `retired` is shared by every tab, and outlasts them.
import json { Json }
import storage
import ./display { Display }

// The shelf's key for each link that has been in this tab's address, by the link's query.
data Seen { keys: Map<Text, Text> = Map() }
Seen is Json

live seen = storage.slot("links", Seen {}, area: :tab, shows_notice: false)

// Each display that has been removed, and each as it was before a rename.
data Retired { displays: List<Display> = [] }
Retired is Json

// Browsers already have the list under this name.
live retired = storage.slot("dropped", Retired {}, shows_notice: false)

pub fn key_seen_for(query: Str) -> Text? { @seen.value.keys.get(query) }
pub fn note_seen(query: Str, key: Str) { @seen.change(it => it.keys[query] = key) }

pub fn is_retired(display: Display) -> Bool { @retired.value.displays.has(display) }

pub fn retire(display: Display) {
  @retired.change(it => if not it.displays.has(display) { it.displays.push(copy display) })
}

pub fn forget(query: Str, display: Display) {
  @seen.change(it => _ = it.keys.swap_remove(query))
  if is_retired(display) {
    @retired.change(it => it.displays.retain(other => other != display))
  }
}
