// One try at a level: the throws so far, when it ends, and how many stars it earns.
import ./aim { Aim }
import ./judge { Verdict }
import ./level { Level }
import ./pile { Pile }
import ./tomato { Girth }

pub type Stars = Int where 0 <= it <= 3

pub type Round {
  pub readonly level: Level,
  pub readonly pile: Pile,
  pub readonly throws: List<Aim>,
  pub readonly as_found: Verdict,
  // The pile as it was before the latest throw, or at the start if there hasn't been one.
  pub readonly before_throw: Pile,
}
  // Each tomato that has left the basket counts as one throw.
  claim @throws.size + @pile.basket_size() == @level.basket.size
  claim @before_throw.is_settled() and @pile.follows(@before_throw)
  claim @as_found.bruised >= 0

  // The pile's rules hold for whatever is done to a round, and what it's judged against is fixed.
  claim every method { @pile.follows(old @pile) }
  claim every method { @level == old @level and @as_found == old @as_found }

pub fn Round.new(level: Level) -> Round {
  claim result.level == level and result.throws.is_empty()
  claim identical(result.pile, level.set_out()) and result.pile.verdict() == result.as_found

  pile = level.set_out()
  as_found = pile.verdict() else panic("a display is set out at rest")
  Round { level, pile, throws: [], as_found, before_throw: pile }
}

pub fn Round.in_basket(self, girth: Girth) -> Int {
  claim (result > 0)
    == any body in @pile.bodies { body.whereabouts == :in_basket and body.girth == girth }

  @pile.bodies.count(body => body.whereabouts == :in_basket and body.girth == girth)
}

// The size that's wanted if there's one left, or else the largest that is.
pub fn Round.size_at_hand(self, wanted: Girth) -> Girth {
  claim if @in_basket(wanted) > 0 { result == wanted }
  claim every girth: Girth {
    if @in_basket(girth) > 0 { @in_basket(result) > 0 }
  }

  if @in_basket(wanted) > 0 { return wanted }
  Girth.all.last_where(girth => @in_basket(girth) > 0) else wanted
}

// A round ends when the settled display is perfect, or there's nothing left to throw.
pub fn Round.is_over(self) -> Bool {
  spec is_basket_empty = every body in @pile.bodies { body.whereabouts != :in_basket }
  claim result == (@pile.verdict() is some(verdict) and (verdict.is_perfect() or is_basket_empty))

  verdict = @pile.verdict() else return false
  verdict.is_perfect() or Girth.all.all(girth => @in_basket(girth) == 0)
}

pub fn Round.can_throw(self) -> Bool { @pile.is_settled() and not @is_over() }

// Returns false if the throw is refused.
pub fn Round.throw(edit self, aim: Aim) -> Bool {
  claim result == old (@pile.is_settled() and not @is_over() and @in_basket(aim.girth) > 0)
  claim if not result { identical(self, old self) }
  claim if result {
    identical(@pile, thrown(old @pile, aim)) and not @pile.is_settled()
  }

  claim if result {
    @throws == old @throws + [aim] and identical(@before_throw, old @pile)
  }

  if not @can_throw() or @in_basket(aim.girth) == 0 { return false }
  @before_throw = @pile
  _ = @pile.throw(aim)
  @throws.push(aim)
  true
}

// The pile as it was at the moment that the latest throw was let go.
pub fn Round.latest_throw(self) -> Pile? {
  var pile = copy @before_throw
  _ = pile.throw(try @throws.last())
  pile
}

// This is one step of the pile and nothing more, so all that `Pile.step` claims holds for it.
pub fn Round.step(edit self) {
  claim identical(@pile, stepped(old @pile))
  claim @throws == old @throws and identical(@before_throw, old @before_throw)

  @pile.step()
}

// A claim can't change a pile, so it uses these two.
fn thrown(pile: Pile, aim: Aim) -> Pile {
  var after = copy pile
  _ = after.throw(aim)
  after
}

fn stepped(pile: Pile) -> Pile {
  var after = copy pile
  after.step()
  after
}

pub fn Round.stars(self) -> Stars? {
  claim (result is not none) == @is_over()
  claim if result is some(stars) {
    @pile.verdict() is some(verdict) and (stars >= 2) == verdict.is_perfect()
  }

  // Mending it earns three within par, which is the length of the solution, and otherwise two.
  claim if @pile.verdict() is some(verdict) and verdict.is_perfect() {
    result == if @throws.size <= @level.solution.size { 3 } else { 2 }
  }

  // Otherwise there's one if sound fruit and complete rows add up to more than they did, and no
  // more tomatoes are bruised.
  claim if result is some(stars) and @pile.verdict() is some(verdict) and not verdict.is_perfect() {
    more_fruit = verdict.sound - @as_found.sound
    more_rows = verdict.complete_row_count() - @as_found.complete_row_count()
    stars == if more_fruit + more_rows > 0 and verdict.bruised <= @as_found.bruised { 1 } else { 0 }
  }

  // No customer finds a bruised tomato in a display that earned two stars.
  claim if result is some(stars) and stars >= 2 {
    every id, body in @pile.bodies {
      body.whereabouts != :in_play or not @pile.tomatoes[id].is_bruised()
    }
  }

  // Nobody earns a star by leaving the grocer more bruised fruit on show than he set out.
  claim if result is some(stars) and stars >= 1 { @pile.bruised_on_show() <= @as_found.bruised }

  if not @is_over() { return none }
  verdict = try @pile.verdict()
  if verdict.is_perfect() {
    return if @throws.size <= @level.par() { 3 } else { 2 }
  }

  if marks(verdict) > marks(@as_found) and verdict.bruised <= @as_found.bruised { 1 } else { 0 }
}

fn marks(verdict: Verdict) -> Int { verdict.sound + verdict.complete_row_count() }

// The next throw of the level's solution. There's none once the player has gone another way.
pub fn Round.hint(self) -> Aim? {
  next = try @level.solution.get(@throws.size)
  if @throws == @level.solution[..@throws.size] { next } else { none }
}
