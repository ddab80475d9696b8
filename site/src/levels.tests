import ./filling { write_rows }

pub type LevelIndex = Int where 0 <= it < levels.size

fn is_mended_by(level: Level, aims: [Aim]) -> Bool {
  var pile = level.set_out()
  for aim in aims {
    if pile.throw(aim) is none { return false }
    pile.settle()
  }

  pile.verdict()?.is_perfect() else false
}

test "each display stands as it's written, with only its x's bruised" {
  level = levels[each(0..levels.size)]
  pile = level.set_out()
  var rows = level.rows.map(row => row.map(_ => "g"))
  for id, tomato in pile.tomatoes {
    if pile.place_of(id) is some(place) {
      rows[rows.size - 1 - place.row][place.column] = if tomato.is_bruised() { "x" } else { "o" }
    }
  }

  written = write_rows(level.rows).replace("f", "o").replace("s", "o").replace("v", "o")
  expect rows.map(row => row.join("")).join("-") == written
  expect not is_mended_by(level, [])
}

test "no two tomatoes in a level share a name" {
  names = levels[each(0..levels.size)].set_out().tomatoes.map(it => it.identity.name)
  expect Set.of(names).size == names.size
}

test "no two levels share a title, since that's what their stars are saved under" {
  expect Set.of(levels.map(level => level.title)).size == levels.size
}

test "each letter and each size has its own firmness" {
  level = Level { ..levels[0], rows: rows_of("g-vx-fos"), basket: [:large, :small, :medium] }
  cast = level.set_out().tomatoes.map(it => it.identity)
  expect cast.map(it => it.firmness) == [260, 180, 110, 70, 110, 220, 260, 240]
  expect cast[..5].all(it => it.girth == :medium) and cast[5..].map(it => it.girth) == level.basket
}

test "each level's solution works, and still does if every throw is a step off" {
  level = levels[each(0..levels.size)]
  (higher, harder) = each((0, 0), (1, 0), (-1, 0), (0, 1), (0, -1))
  aims = level.solution.map(aim => {
    Aim { ..aim, height: max(aim.height + higher, 0), strength: aim.strength + harder }
  })

  expect is_mended_by(level, aims)
}
