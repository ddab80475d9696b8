// The draft on the stall, and the controls that change it.
import icons { Icon }
import ./art/picture { Scene }
import ./camera { Camera, aspect_ratio }
import ./display { Flaw }
import ./draft
import ./filling { Filling }
import ./game
import ./picture_box { PictureBox }
import ./stage { Painting }
import ./stand { Place, Stand, column_width, row_height }
import ./title_field { TitleField }
import ./tomato { Girth }

// What a place gets when it's pressed.
var in_hand = Filling.bruised

pub fn open() { game.open_in_view(:draft) }

pub view Builder() {
  // Why Try it was refused, until the draft is changed.
  var refusal: Flaw? = none

  task forget_refusal {
    restart on draft.display

    @refusal = none
  }

  fn try_it() {
    @refusal = draft.display.flaw()
    if @refusal is not none { return }
    game.open_in_view(:trial(draft.display.trimmed()))
  }

  <div class="play">
    <Stall/>
    <p class="remark" role="status">"Pick some fruit, or a gap, and press where it should go."</p>
  </div>
  <aside aria-label="Your draft">
    <div class="fruit-choices fillings" role="group" aria-label="Fruit">
      for filling in Filling.all { <FillingChoice filling={filling}/> }
    </div>
    <TitleField title={draft.display.title} on.retitle={draft.set_title(value)}/>
    <div class="steppers">
      <Stepper
        label="Rows"
        noun="row"
        count={draft.display.rows.size}
        can_remove={draft.display.can_remove_row()}
        can_add={draft.display.can_add_row()}
        on.remove={draft.remove_row()}
        on.add={draft.add_row()}
      />
      for girth in Girth.all { <BasketStepper girth={girth}/> }
    </div>
    <p class="advice danger" role="alert">{@refusal?.message() else ""}</p>
    <button class="primary main-button" on.click={try_it()}>"Try it"</button>
  </aside>
}

// The draft is drawn before anything has moved, so a tomato with nothing beneath it stays put.
view Stall() {
  live pile = draft.display.level("", []).stack()
  live scene = Scene { pile: @pile, aim: none, forecast: none, mood: :watchful, sparks: [] }

  <PictureBox class="draft">
    <div class="places" role="group" aria-label="Places">
      <Painting scene={@scene} aria-label="Your draft on a market stall."/>
      for row, fillings in draft.display.rows key row {
        for column, filling in fillings key column {
          <PlaceButton stand={@pile.stand} row={row} column={column} filling={filling}/>
        }
      }
    </div>
  </PictureBox>
}

// `row` counts from the top, but the label counts from the bottom, as the roll call does.
view PlaceButton(stand: Stand, row: Size, column: Size, filling: Filling) {
  live place = Place { row: stand.rows - 1 - row, column }
  live camera = Camera(stand)
  live spot = @camera.percent_of(stand.center_of(@place))

  fn press_key(event: KeyEvent) {
    if event.ctrl or event.alt or event.meta { return }
    match event.key {
      "ArrowLeft" => focus_place(row, column - 1)
      "ArrowRight" => focus_place(row, column + 1)
      "ArrowUp" => focus_place(row - 1, min(column, row - 1))
      "ArrowDown" => focus_place(row + 1, column)

      // The press that opened the draft may still be held down.
      "Enter" => if not event.repeat { return }
      else => draft.fill(row, column, Filling.from_letter(event.key.lower_ascii()) else return)
    }

    event.prevent_default()
  }

  <button
    class="plain"
    id="place-{row}-{column}"
    aria-label="{@place.label()}: {filling.label}"
    autofocus={row == 0}
    style.left="{@spot.x}%"
    style.top="{@spot.y}%"
    style.width="{column_width / @camera.width() * 100.0}%"
    style.height="{row_height / @camera.width() * aspect_ratio * 100.0}%"
    on.click={draft.fill(row, column, @in_hand)}
    on.keydown={press_key(event)}
  ></button>
}

fn focus_place(row: Int, column: Int) {
  if 0 <= column <= row < draft.display.rows.size { Window.focus("place-{row}-{column}") }
}

view FillingChoice(filling: Filling) {
  <button
    aria-label={filling.label}
    aria-pressed={@in_hand == filling}
    on.click={@in_hand = filling}
  >
    <span class="fruit-icon {filling.name}-fruit"></span>
    <b>{filling.label}</b>
    <small>
      if filling is :bruised | :gap { "to mend" } else { "takes {filling.firmness} N" }
    </small>
  </button>
}

view BasketStepper(girth: Girth) {
  live fewer = draft.display.basket.with_one_fewer(girth)
  live more = draft.display.basket.with_one_more(girth)

  <Stepper
    label="{girth.label} in the basket"
    noun="{girth.name} tomato"
    count={draft.display.basket.count(girth)}
    can_remove={@fewer is not none}
    can_add={@more is not none}
    on.remove={if @fewer is some(basket) { draft.set_basket(basket) }}
    on.add={if @more is some(basket) { draft.set_basket(basket) }}
  />
}

view Stepper(
  label: Str,
  noun: Str,
  count: Int,
  can_remove: Bool,
  can_add: Bool,
  on.remove,
  on.add,
) {
  <div class="stepper" role="group" aria-label={label}>
    <span>{label}</span>
    <button
      class="icon"
      aria-label="Take away a {noun}"
      disabled={not can_remove}
      on.click={on.remove()}
    >
      <Icon name={icons.minus}/>
    </button>
    <b aria-live="polite">"{count}"</b>
    <button class="icon" aria-label="Add a {noun}" disabled={not can_add} on.click={on.add()}>
      <Icon name={icons.plus}/>
    </button>
  </div>
}
