// The list of the player's own displays.
import icons { Icon }
import widgets/dialog
import ./builder
import ./display { Title }
import ./draft
import ./game
import ./results { StarRow }
import ./saved_shelf
import ./sharing { CopyLinkButton }
import ./shelf { Refusal, Shelved, oldest_first }
import ./title_field { TitleField }

pub view ShelfList() {
  <section class="shelf" aria-label="Your displays" tabindex="-1">
    <h2>"Your displays"</h2>
    if saved_shelf.reading is :failed | :partial {
      <p class="danger" role="alert">"Your displays couldn't be read. Reload to try again."</p>
    } else if saved_shelf.reading == :whole and saved_shelf.entries.is_empty() {
      <p class="muted">"None yet. Build one and keep it, or open a friend's link."</p>
    }
    if saved_shelf.reading.has_worked {
      <ul>
        for (id, entry) in oldest_first(saved_shelf.entries) key id {
          <ShelfRow id={id} entry={entry}/>
        }
      </ul>
    }
  </section>
}

view ShelfRow(id: Str, entry: Shelved) {
  live title = entry.display.title
  var is_renaming = false
  var is_removing = false

  // The question follows a rename in another tab, and goes with the row.
  task ask_to_remove {
    run while @is_removing
    restart on @title

    (question, detail) = ("Remove “{@title}”?", "Its stars go with it.")
    if await dialog.confirm(question, detail: detail, accept: "Remove", is_destructive: true) {
      saved_shelf.remove(id)
    }

    @is_removing = false
  }

  <li>
    <button
      class="ghost open"
      aria-current={game.showing == :shelved(id)}
      on.click={game.open_in_view(:shelved(id))}
    >
      <b>{@title}</b>
      <StarRow stars={entry.stars}/>
    </button>
    <CopyLinkButton entry={entry} class="ghost" aria-label="Copy link to {@title}"/>
    <button class="ghost" aria-label="Rename {@title}" on.click={@is_renaming = true}>
      <Icon name={icons.tag}/>"Rename"
    </button>
    <button
      class="ghost"
      aria-label="Edit a copy of {@title}"
      on.click={
        draft.replace_with(entry.display)
        builder.open()
      }
    >
      <Icon name={icons.pencil}/>"Edit a copy"
    </button>
    <button class="ghost" aria-label="Remove {@title}" on.click={@is_removing = true}>
      <Icon name={icons.trash}/>"Remove"
    </button>
    if @is_renaming {
      <RenameDialog id={id} title={@title} on.close={@is_renaming = false}/>
    }
  </li>
}

view RenameDialog(id: Str, title: Title, on.close) {
  var typed: Title = title
  var refusal: Refusal? = none

  fn save() {
    saved_shelf.rename(id, @typed) catch why {
      @refusal = why
      return
    }

    on.close()
  }

  <dialog.Dialog class="renaming" aria-label="Rename this display" on.close={on.close()}>
    <h2>"Rename this display"</h2>
    <form on.submit={save()}>
      <TitleField
        title={@typed}
        starts_selected
        on.retitle={
          @typed = value
          @refusal = none
        }
      />
      <p class="danger" role="alert">{@refusal?.message() else ""}</p>
      <footer>
        <button type="button" on.click={on.close()}>"Cancel"</button>
        <button class="primary">"Save"</button>
      </footer>
    </form>
  </dialog.Dialog>
}
