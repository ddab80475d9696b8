// The shelf as the browser keeps it. Every change to it is made here.
import storage
import ./display { Title }
import ./link_memory
import ./round { Stars }
import ./shelf { Shelf, Shelved, key_for, renamed }

live records = storage.records<Shelved>("shelf")
pub live entries: Shelf = @records.all

// How the browser's latest read of the shelf went. A partial one worked, but met a display that
// this version can't read. Unless it worked, `entries` may lack any display or its best stars.
pub table Reading | has_worked: Bool {
  pending         | false
  failed          | false
  partial         | true
  whole           | true
}

pub live reading: Reading = if @records.is_loading {
  :pending
} else if @records.is_unavailable {
  :failed
} else if not @records.unreadable.is_empty() {
  :partial
} else {
  :whole
}

// A change shows in `entries` at once. It's written a moment later, if the browser has room.
pub live has_unwritten_changes = not @records.is_saved

// Returns the entry's key, or none if it can't be saved.
pub fn add(entry: Shelved) -> Text? {
  key = key_for(@entries, entry.display)
  if not can_save(key) { return none }
  save(key, entry)
  key
}

pub fn record_stars(key: Str, stars: Stars) {
  if not can_save(key) { return }
  var entry = copy (@entries.get(key) else return)
  entry.record(stars)
  save(key, entry)
}

pub fn rename(key: Str, typed: Title) {
  if not can_save(key) { panic("only a display that has been read is listed") }
  (before, after) = (@entries[key], renamed(@entries, key, typed))
  save(key, after)
  if after != before { link_memory.retire(before.display) }
}

pub fn remove(key: Str) {
  if @entries.get(key) is some(entry) { link_memory.retire(entry.display) }
  @records.remove(key)
}

fn can_save(key: Str) -> Bool { @reading.has_worked and not @records.unreadable.has(key) }

// Saving an entry that hasn't changed could undo what another tab has just done to it.
fn save(key: Str, entry: Shelved) {
  // Nothing is ever saved over what hasn't been read.
  proved require not @records.is_loading and not @records.is_unavailable
  proved require not @records.unreadable.has(key)

  if @entries.get(key) != entry { @records.set(key, entry) }
}
