// The list of the player's own displays.
import ./game
import ./results { StarRow }
import ./sharing { CopyLinkButton }
import ./shelf { Shelved, oldest_first }

pub view ShelfList() {
  <section class="shelf" aria-label="Your displays" tabindex="-1">
    <h2>"Your displays"</h2>
    if game.shelved.is_empty() and not game.is_shelf_loading {
      <p class="muted">"None yet. Build one and keep it, or open a friend's link."</p>
    }
    <ul>
      for (id, entry) in oldest_first(game.shelved) key id { <ShelfRow id={id} entry={entry}/> }
    </ul>
  </section>
}

view ShelfRow(id: Str, entry: Shelved) {
  <li>
    <button
      class="ghost open"
      aria-current={game.showing == :shelved(id)}
      on.click={
        game.open(:shelved(id))
        Window.scroll_into_view("picture")
      }
    >
      <b>{entry.display.title}</b>
      <StarRow stars={entry.stars}/>
    </button>
    <CopyLinkButton entry={entry} class="ghost" aria-label="Copy link to {entry.display.title}"/>
  </li>
}
