// Sending a display as a link, and opening one that was sent.
import browser
import icons { Icon }
import router
import widgets/dialog
import widgets/toasts
import ./game { Showing }
import ./link { Link, is_meant_as_link }
import ./link_memory
import ./saved_shelf
import ./shelf { Shelved, key_for, shelve }

live query = Text(router.url.cut('#').0.cut('?').1 else "")

// The display that the address holds, if any.
var linked: Showing? = none

// What becomes of the link that the page is loaded with. One that's let go just leaves the address.
type Fate = open_shelved(key: Text) | shelve(Shelved) | let_go | refuse

// A link that's opened afresh asks for its display. On a revisit it was only left in the tab's
// history, so it mustn't undo a rename or a removal that has happened since.
fn fate_of(link_query: Str, is_revisit: Bool) -> Fate {
  sent = Link.read(link_query) else return :refuse
  entries = saved_shelf.entries
  if is_revisit {
    seen_key = link_memory.key_seen_for(link_query)
    if seen_key is some(key) and entries.has(key) { return :open_shelved(key) }

    // Being off the shelf isn't enough, since the link's first load may not have been able to save.
    was_shelved = seen_key is not none or link_memory.is_retired(sent.display)
    is_off_shelf =
      saved_shelf.reading.has_worked and not entries.has(key_for(entries, sent.display))
    if was_shelved and is_off_shelf { return :let_go }
  }

  :shelve(shelve(entries, sent.display, sent.throws) else return :refuse)
}

task open_link {
  run while saved_shelf.reading != :pending

  if not is_meant_as_link(@query) { return }
  is_revisit = came_by_reload_or_history()
  match fate_of(@query, is_revisit) {
    :open_shelved(key) => {
      game.open(:shelved(key))
      @linked = game.showing
    }
    :shelve(entry) => {
      game.keep_and_open(entry)
      @linked = game.showing

      // It's wanted again. So if it couldn't be saved just now, a reload has to shelve it.
      if not is_revisit { link_memory.forget(@query, entry.display) }
    }
    :let_go => router.replace("/")
    :refuse => {
      message = "That link doesn't hold a display that can be mended."
      toasts.show(message, kind: :error, duration: 0s)
    }
  }
}

// Chromium reports a restored tab as one of these too.
fn came_by_reload_or_history() -> Bool {
  loads = window.performance.get_entries_by_type("navigation")
  loads.any(load => load.as<PerformanceNavigationTiming>()?.type is some(:reload | :back_forward))
}

// Left in the address, a link would take over the next reload.
task clear_address_on_leaving {
  run while @linked is not none and @linked != game.showing

  router.replace("/")
  @linked = none
}

// With its old title, a link would shelve that one again at the next reload. So would one with a
// new title that hasn't been saved.
task keep_link_current {
  run while @linked == game.showing and not saved_shelf.has_unwritten_changes
  restart on game.title

  :shelved(key) = game.showing else return
  entry = saved_shelf.entries.get(key) else return
  is_current = Link.read(@query)?.display == entry.display
  current = if is_current { copy @query } else { query_for(entry) }
  link_memory.note_seen(current, key)
  if not is_current {
    router.replace(Href.on_this_site("/?{current}") else panic("it's a path"))
  }
}

fn query_for(entry: Shelved) -> Text {
  Link { display: entry.display, throws: entry.solution }.query()
}

pub view CopyLinkButton(entry: Shelved, ...button) {
  var shown: Text? = none
  var outcome = ""

  action copy_link() {
    restart if running

    address = "{window.origin}{window.location.pathname}?{query_for(entry)}"
    @shown = address
    @outcome = ""
    @outcome = if await Clipboard.write(address) {
      "Copied. Send it to a friend."
    } else {
      "This browser wouldn't copy it, so select it and copy it yourself."
    }
  }

  // The link that was copied has the old title.
  task close_when_renamed {
    restart on entry.display.title

    @shown = none
  }

  <button on.click={copy_link()} ...><Icon name={icons.link}/>"Copy link"</button>
  if @shown is some(address) {
    <dialog.Dialog class="sharing" aria-label="Send this display" on.close={@shown = none}>
      <h2>{entry.display.title}</h2>
      <textarea aria-label="Link" readonly value={address}></textarea>
      <p role="status">{@outcome}</p>
      <footer><button class="primary" autofocus on.click={@shown = none}>"Close"</button></footer>
    </dialog.Dialog>
  }
}
