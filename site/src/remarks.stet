// What the grocer has to say about a round.
import ./art/grocer { Mood }
import ./forecast { Forecast }
import ./pile { Pile }
import ./round { Round }
import ./tomato { Tomato }

pub fn mood_in(round: Round) -> Mood {
  now = round.pile.verdict() else return :alarmed
  before = round.before_throw.verdict() else round.as_found
  if now.is_perfect() { return :delighted }
  if now.bruised > before.bruised or now.sound < before.sound { :cross } else { :watchful }
}

pub fn remark_on(round: Round) -> Text {
  if not round.pile.is_settled() { return "Steady… steady…" }
  if round.throws.is_empty() { return round.level.advice }
  changes(round.before_throw, round.pile).join(" ")
}

fn changes(before: Pile, after: Pile) -> List<Text> {
  var news = List<Text>()
  left = before.in_play().filter(id => not after.bodies[id].is_in_play())
  bad = left.filter(id => before.tomatoes[id].is_bruised())
  good = left.filter(id => not before.tomatoes[id].is_bruised())
  if not bad.is_empty() { news.push("Out with {names_of(after, bad)}!") }
  for id, body in after.bodies {
    if body.whereabouts != :in_basket and before.bodies[id].whereabouts == :in_basket {
      name = after.tomatoes[id].name()
      news.push(if body.is_in_play() { "{name} is in." } else { "{name} didn't stay." })
    }
  }

  if not good.is_empty() {
    news.push("There was nothing wrong with {names_of(after, good)}!")
  }

  for id in after.in_play() {
    tomato = after.tomatoes[id]
    if tomato.is_bruised() and not before.tomatoes[id].is_bruised() { news.push(complaint(tomato)) }
  }

  news
}

fn complaint(tomato: Tomato) -> Text {
  "You've bruised {tomato.name()}, with {newtons(tomato.hardest_knock)} N against a firmness of {tomato.identity.firmness}."
}

// This rounds up, so a force is shown as more than a firmness exactly when it bruises.
pub fn newtons(force: F64) -> Int { force.ceil().to_int_clamped() }

fn names_of(pile: Pile, ids: [Int]) -> Text {
  names = ids.map(id => pile.tomatoes[id].name())
  if names.size <= 2 { return names.join(" and ") }
  "{names[..names.size - 1].join(", ")} and {names[names.size - 1]}"
}

pub fn describe_forecast(forecast: Forecast, pile: Pile) -> Text {
  blow = forecast.hardest_blow() else return "This won't hit any tomato."
  victim = pile.tomatoes[blow.victim]
  hit = "Hits {victim.name()} with {newtons(blow.force)} N."
  casualties = forecast.casualties(pile)
  if not casualties.is_empty() {
    return "{hit} That will bruise {names_of(pile, casualties)}."
  }

  if victim.is_bruised() { return "{hit} That one's bruised already." }
  "{hit} {victim.name()} can take {victim.identity.firmness}."
}
