// The card that ends a round, and the row of levels.
import icons { Icon }
import ./game
import ./levels { levels }
import ./round { Stars }
import ./saved_shelf

table headline(stars: Stars) -> Str {
  3    => "A perfect swap!"
  2    => "Good as new"
  1    => "Better than it was"
  else => "What a mess"
}

pub view ResultCard(stars: Stars) {
  <section class="result" aria-label="Result">
    if game.is_trial {
      <TrialResult is_mended={stars >= 2}/>
    } else {
      <StarredResult stars={stars}/>
    }
  </section>
}

view TrialResult(is_mended: Bool) {
  if is_mended {
    <h2>"It can be mended"</h2>
    <Counts/>
    <KeepIt/>
  } else {
    <h2>"Not mended yet"</h2>
    <Counts/>
    <TryAgain/>
  }
}

view StarredResult(stars: Stars) {
  <StarRow stars={stars}/>
  <h2>{headline(stars)}</h2>
  <Counts/>
  match stars {
    3 => <Onward/>
    2 => {
      <p class="muted">"Do it in {game.round.level.par()} for the third star."</p>
      <Onward/>
    }
    else => <TryAgain/>
  }
}

view Counts() {
  live verdict = game.round.pile.verdict() else game.round.as_found
  live bruised_at_start = game.round.as_found.bruised

  <p>
    "{@verdict.sound.with_noun("sound tomato", "sound tomatoes")} and "
    "{@verdict.complete_row_count().with_noun("complete row", "complete rows")}, "
    "in {game.round.throws.size.with_noun("throw", "throws")}."
  </p>
  if @verdict.bruised > @bruised_at_start {
    <p>"More bruised fruit than you found: {@verdict.bruised}, up from {@bruised_at_start}."</p>
  }
}

view TryAgain() {
  <p class="muted">"The basket is empty."</p>
  <button class="primary" autofocus on.click={game.open_in_view(game.showing)}>"Try again"</button>
}

view KeepIt() {
  <button
    class="primary"
    autofocus
    disabled={not saved_shelf.reading.has_worked}
    on.click={game.keep_trial()}
  >
    "Keep it"
  </button>
}

// Only the twelve lead on to another.
view Onward() {
  :one_of_twelve(index) = game.showing else return

  if index + 1 < levels.size {
    <button class="primary" autofocus on.click={game.open_in_view(:one_of_twelve(index + 1))}>
      "Next display"<Icon name={icons.arrow_right}/>
    </button>
  } else {
    <p>"That was the last display. You have {game.total_stars} of {levels.size * 3} stars."</p>
  }
}

pub view StarRow(stars: Stars) {
  <span class="stars" role="img" aria-label="{stars} of 3 stars">
    for star in 1..=3 {
      if star <= stars { <span class="earned">"★"</span> } else { <span>"☆"</span> }
    }
  </span>
}

pub view LevelRow() {
  <nav class="levels" aria-label="Displays">
    for index, level in levels key index {
      <button
        aria-label="Display {index + 1}: {level.title}"
        aria-current={game.showing == :one_of_twelve(index)}
        on.click={game.open_in_view(:one_of_twelve(index))}
      >
        <b>"{index + 1}"</b>
        <StarRow stars={game.progress.stars_for(level.title)}/>
      </button>
    }
  </nav>
}
