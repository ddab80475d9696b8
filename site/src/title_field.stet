// The field for a display's title, which cuts off whatever is too long.
import browser
import ./display { Title, fit_title }

// One that starts selected takes the focus too, so that typing replaces the title.
pub view TitleField(title: Title, starts_selected: Bool = false, on.retitle: Title) {
  <label>
    "Title"
    // The value is plain text, and not a Title, so that the handler hears one that's too long.
    <input
      autofocus={starts_selected}
      value="{title}"
      on.mount={if starts_selected { select_all(element) }}
      on.input={on.retitle(fit_title(value))}
    />
  </label>
}

fn select_all(field: HTMLInputElement) { field.select() }
