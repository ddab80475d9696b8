import ./controls { Chalkboard, RoundButtons, ThrowControls }
import ./game
import ./keys
import ./remarks
import ./results { LevelRow, ResultCard }
import ./stage { Stage }

view Page() {
  <main on.keydown={keys.press(event)}>
    <header><h1>"Swap the Bruised Tomato"</h1></header>
    <div class="play">
      <div class="stage">
        <Stage/>
        if game.round.stars() is some(stars) { <ResultCard stars={stars}/> }
      </div>
      <p class="remark" role="status">{remarks.remark_on(game.round)}</p>
    </div>
    <aside>
      <Chalkboard/>
      <ThrowControls/>
      <RoundButtons/>
    </aside>
    <LevelRow/>
  </main>
}
