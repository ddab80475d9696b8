// The chalkboard with the score, and the controls for a throw.
import icons { Icon }
import ./aim { max_height }
import ./builder
import ./game
import ./inspector { RollCallButton }
import ./keys
import ./level { fresh_firmness }
import ./remarks
import ./replay
import ./sharing { CopyLinkButton }
import ./tomato { Girth }

// The counts are blank while anything moves, since the display is only judged at rest.
pub view Chalkboard() {
  live verdict = game.round.pile.verdict()
  live stand = game.round.pile.stand
  live par_note = if game.is_trial { "so far" } else { "(par {game.round.level.par()})" }

  <section class="chalkboard" aria-label="Score">
    <h2>
      if game.showing is :one_of_twelve(index) { "{index + 1}. " }
      if game.is_trial { "Trial: " }
      {game.title}
    </h2>
    <dl>
      <Tally label="Sound fruit" count={@verdict?.sound} note="of {@stand.places().size}"/>
      <Tally
        label="Complete rows"
        count={@verdict.map(it => it.complete_row_count())}
        note="of {@stand.rows}"
      />
      <Tally label="Bruised" count={@verdict?.bruised} note="on show"/>
      <Tally label="Throws" count={game.round.throws.size} note={@par_note}/>
    </dl>
  </section>
}

view Tally(label: Str, count: Int?, note: Str) {
  <div>
    <dt>{label}</dt>
    <dd>
      <b>
        if count is some(number) { "{number}" } else { "…" }
      </b>
      " {note}"
    </dd>
  </div>
}

pub view ThrowControls() {
  <section class="throwing" aria-label="Your throw">
    <div class="fruit-choices basket" role="group" aria-label="Basket">
      for girth in Girth.all { <BasketChoice girth={girth}/> }
    </div>
    <div class="dial" on.keydown={keys.keep_arrows(event)}>
      <span>"Height"</span>
      <input
        type="range"
        aria-label="Height"
        min="0"
        max={max_height(game.round.pile.stand)}
        value={Int(game.aim.height)}
        on.input={game.set_height(value)}
      />
      <span class="number">
        if game.aim.height == 0 { "roll" } else { "{game.aim.height}" }
      </span>
    </div>
    <div class="dial" on.keydown={keys.keep_arrows(event)}>
      <span>"Strength"</span>
      <input
        type="range"
        aria-label="Strength"
        min="1"
        max="100"
        value={Int(game.aim.strength)}
        on.input={game.set_strength(value)}
      />
      <span class="number">"{game.aim.strength}"</span>
    </div>
    <Outlook/>
    <button
      class="primary main-button throw"
      disabled={not game.round.can_throw()}
      on.click={game.throw()}
    >
      "Throw"
    </button>
  </section>
}

view Outlook() {
  live is_harmful = game.outlook is some(it) and not it.casualties(game.round.pile).is_empty()

  <p class="advice outlook" class.danger={@is_harmful}>
    if game.outlook is some(forecast) { {remarks.describe_forecast(forecast, game.round.pile)} }
  </p>
}

view BasketChoice(girth: Girth) {
  live left = game.round.in_basket(girth)

  <button
    aria-label="{girth.label}, {@left} left"
    aria-pressed={game.aim.girth == girth and @left > 0}
    disabled={@left == 0}
    on.click={game.pick(girth)}
  >
    <span class="fruit-icon {girth.name}-fruit"></span>
    <b>"{girth.label} ×{@left}"</b>
    <small>"takes {fresh_firmness(girth)} N"</small>
  </button>
}

pub view RoundButtons() {
  <div class="round-buttons">
    <button on.click={game.start_again()}><Icon name={icons.rotate_ccw}/>"Start again"</button>
    if not game.is_trial {
      <button disabled={not game.round.pile.is_settled()} on.click={game.take_hint()}>
        <Icon name={icons.lightbulb}/>
        if game.round.hint() is none { "Retry with hint" } else { "Hint" }
      </button>
    }
    <button disabled={not replay.can_start} on.click={replay.toggle()}>
      <Icon name={icons.snail}/>
      if replay.is_playing { "Stop replay" } else { "Slow replay" }
    </button>
    <RollCallButton/>
    <button on.click={builder.open()}>
      <Icon name={icons.hammer}/>
      if game.is_trial { "Back to building" } else { "Build a display" }
    </button>
    if game.shelf_entry is some(entry) {
      <CopyLinkButton entry={entry}/>
    }
  </div>
}
