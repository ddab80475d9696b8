// Sending a display as a link, and opening one that was sent.
import browser
import icons { Icon }
import router
import widgets/dialog
import widgets/toasts
import ./display { Display }
import ./game { Showing }
import ./link { Link, is_meant_as_link }
import ./link_memory
import ./saved_shelf
import ./shelf { Shelved, key_for, shelve }

live query = Text(router.url.cut('#').0.cut('?').1 else "")

// The display that the address holds, if any.
var linked: Showing? = none

// Whether the page was reloaded, or reached by Back or Forward.
fn is_revisit() -> Bool {
  loads = window.performance.get_entries_by_type("navigation")
  loads.any(load => load.as<PerformanceNavigationTiming>()?.type is some(:reload | :back_forward))
}

task open_link {
  run while saved_shelf.reading != :pending

  if not is_meant_as_link(@query) { return }
  sent = Link.read(@query) else return refuse_link()
  if is_revisit()
      and link_memory.key_seen_for(@query) is some(key)
      and saved_shelf.entries.has(key) {
    game.open(:shelved(key))
  } else if is_revisit() and has_left_shelf(sent.display) {
    return router.replace("/")
  } else {
    entry = shelve(saved_shelf.entries, sent.display, sent.throws) else return refuse_link()
    game.keep_and_open(entry)
  }

  @linked = game.showing

  // A link that's opened afresh is wanted again. If it can't be saved now, a reload will shelve it.
  if not is_revisit() { link_memory.forget(@query, sent.display) }
}

fn refuse_link() {
  toasts.show("That link doesn't hold a display that can be mended.", kind: :error, duration: 0s)
}

// Being off the shelf isn't enough, since the link's first load may have failed before it was
// saved.
fn has_left_shelf(display: Display) -> Bool {
  saved_shelf.reading.has_worked
    and not saved_shelf.entries.has(key_for(saved_shelf.entries, display))
    and (link_memory.is_retired(display) or link_memory.key_seen_for(@query) is not none)
}

// Left in the address, a link would take over the next reload.
task clear_address_on_leaving {
  run while @linked is not none and @linked != game.showing

  router.replace("/")
  @linked = none
}

// With its old title, a link would shelve that one again at the next reload. So would one with a
// new title that hasn't been saved.
task keep_link_current {
  run while @linked == game.showing and not saved_shelf.has_unwritten_changes
  restart on game.title

  :shelved(key) = game.showing else return
  entry = saved_shelf.entries.get(key) else return
  is_current = Link.read(@query)?.display == entry.display
  current = if is_current { copy @query } else { query_for(entry) }
  link_memory.note_seen(current, key)
  if not is_current {
    router.replace(Href.on_this_site("/?{current}") else panic("it's a path"))
  }
}

fn query_for(entry: Shelved) -> Text {
  Link { display: entry.display, throws: entry.solution }.query()
}

pub view CopyLinkButton(entry: Shelved, ...button) {
  var shown: Text? = none
  var outcome = ""

  action copy_link() {
    restart if running

    address = "{window.origin}{window.location.pathname}?{query_for(entry)}"
    @shown = address
    @outcome = ""
    @outcome = if await Clipboard.write(address) {
      "Copied. Send it to a friend."
    } else {
      "This browser wouldn't copy it, so select it and copy it yourself."
    }
  }

  // The link that was copied has the old title.
  task close_when_renamed {
    restart on entry.display.title

    @shown = none
  }

  <button on.click={copy_link()} ...><Icon name={icons.link}/>"Copy link"</button>
  if @shown is some(address) {
    <dialog.Dialog class="sharing" aria-label="Send this display" on.close={@shown = none}>
      <h2>{entry.display.title}</h2>
      <textarea aria-label="Link" readonly value={address}></textarea>
      <p role="status">{@outcome}</p>
      <footer><button class="primary" autofocus on.click={@shown = none}>"Close"</button></footer>
    </dialog.Dialog>
  }
}
