import icons { Icon }
import widgets/dialog
import widgets/toasts
import ./builder { Builder }
import ./camera { aspect_ratio }
import ./controls { Chalkboard, RoundButtons, ThrowControls }
import ./game
import ./help { HelpButton }
import ./keys
import ./remarks
import ./replay
import ./results { LevelRow, ResultCard }
import ./saved_shelf
import ./shelf_list { ShelfList }
import ./sound
import ./stage { Stage }

// A display and its stars are only removed once the player has said yes.
claim before saved_shelf.remove(_) { dialog.confirm returned true }

view Page() {
  <main
    style.--picture-ratio="{aspect_ratio}"
    on.keydown={if game.showing != :draft { keys.press(event) }}
  >
    <header>
      <h1>"Swap the Bruised Tomato"</h1>
      <HelpButton/>
      <button
        class="ghost icon"
        aria-label={if sound.is_muted { "Turn sound on" } else { "Turn sound off" }}
        on.click={sound.toggle()}
      >
        <Icon name={if sound.is_muted { icons.volume_x } else { icons.volume_2 }}/>
      </button>
    </header>
    if game.showing == :draft { <Builder/> } else { <Play/> }
    <LevelRow/>
    <ShelfList/>
    <toasts.ToastList/>
    <dialog.ConfirmDialog/>
  </main>
}

view Play() {
  <div class="play">
    <Stage/>
    <p class="remark" role="status">{remarks.remark_on(game.round)}</p>
    if not replay.is_playing and game.round.stars() is some(stars) { <ResultCard stars={stars}/> }
    <UnsavedWarning/>
  </div>
  <aside>
    <Chalkboard/>
    <ThrowControls/>
    <RoundButtons/>
  </aside>
}

view UnsavedWarning() {
  live is_needed = match game.showing {
    :unsaved(_) => true
    :shelved(_) | :trial(_) => saved_shelf.reading == :failed
    :one_of_twelve(_) | :draft => false
  }

  if @is_needed {
    <p class="alert warning" role="alert">"What you earn or keep here won't be saved."</p>
  }
}
