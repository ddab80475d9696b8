import ./aim { Height, Strength }
import ./display { Basket }
import ./filling { rows_of }
import ./tomato { Girth }

const heap = Display {
  title: "Heap",
  rows: rows_of("x-oo-ooo"),
  basket: Basket { small: 1, medium: 2, large: 1 },
}

const miss = Aim { girth: :small, height: 53, strength: 100 }
const swap = Aim { girth: :medium, height: 32, strength: 60 }

fn put(edit shelf: Shelf, display: Display, throws: [Aim]) {
  key = key_for(shelf, display)
  shelf[key] = shelve(shelf, display, throws) else panic("those throws mend it")
}

test "throws that a player couldn't make, or that don't end by mending it, shelve nothing" {
  throws: List<Aim> = each(
    [],
    [Aim { ..swap, strength: 5 }],
    [swap, miss],
    [miss, miss, swap],
    [Aim { ..miss, height: 54 }, swap],
  )
  var shelf = Shelf()
  expect shelve(shelf, heap, throws) is none
  put(edit shelf, heap, [miss, swap])
  expect shelve(shelf, heap, throws) is none
}

test "a display that breaks a rule for building isn't shelved, even if it's mended" {
  expect shelve(Shelf(), Display { ..heap, title: "" }, [swap]) is none
  expect shelve(Shelf(), Display { ..heap, rows: rows_of("o-oo-ooo") }, []) is none
}

test "shelving one again keeps its stars and position, and only a shorter solution" {
  var shelf = Shelf()
  put(edit shelf, heap, [miss, swap])
  put(edit shelf, Display { ..heap, title: "Another" }, [swap])
  key = key_for(shelf, heap)
  shelf[key].record(2)
  shelf[key].record(1)
  for throws in [[swap], [Aim { ..swap, strength: 61 }]] { put(edit shelf, heap, throws) }
  put(edit shelf, heap, [miss, swap])
  expect oldest_first(shelf).map(((_, it)) => (Text(it.display.title), Int(it.stars), it.solution))
    == [("Heap", 2, [swap]), ("Another", 0, [swap])]
}

test "a different title, place or basket makes a different display" {
  var shelf = Shelf()
  displays = [
    heap,
    Display { ..heap, title: "heap" },
    Display { ..heap, rows: rows_of("x-oo-oof") },
    Display { ..heap, basket: Basket { small: 1, medium: 1, large: 2 } },
  ]
  for display in displays { put(edit shelf, display, [swap]) }
  expect oldest_first(shelf).map(((_, it)) => it.display) == displays
}

test "one that's removed and shelved again comes last" {
  var shelf = Shelf()
  for title in ["C", "B", "A"] { put(edit shelf, Display { ..heap, title }, [swap]) }
  _ = shelf.swap_remove(key_for(shelf, Display { ..heap, title: "C" }))
  put(edit shelf, Display { ..heap, title: "C" }, [swap])
  expect oldest_first(shelf).map(((_, it)) => Text(it.display.title)) == ["B", "A", "C"]
}

// This follows README.md's rule for a link's throws on a bare pile, with no round and no hints.
fn is_solution(display: Display, throws: [Aim]) -> Bool {
  var pile = display.level("", []).set_out()
  for aim in throws {
    if pile.verdict()?.is_perfect() == true or aim.height > 53 or pile.throw(aim) is none {
      return false
    }

    pile.settle()
  }

  pile.verdict()?.is_perfect() == true
}

type NearTheTop = Int where 28 <= it <= 56

test "a display is shelved exactly when the last throw mends it" (
  throws: [(Girth, NearTheTop, Strength); 3],
) {
  aims = throws.map(((girth, height, strength)) => Aim { girth, height, strength })
  for count in 0..=3 {
    for tried in [aims[..count] + [], aims[..count] + [swap]] {
      expect (shelve(Shelf(), heap, tried) is not none) == is_solution(heap, tried)
    }
  }
}

fn rename(edit shelf: Shelf, display: Display, typed: Title) {
  key = key_for(shelf, display)
  shelf[key] = renamed(shelf, key, typed)
}

test "a rename is refused if it's blank, or would make two displays the same" {
  var shelf = Shelf()
  for display in [
    heap,
    Display { ..heap, title: "Twin" },
    Display { ..heap, title: "Firmer", rows: rows_of("x-oo-oof") },
    Display { ..heap, title: "Fuller", basket: Basket { small: 2, medium: 2, large: 1 } },
  ] {
    put(edit shelf, display, [swap])
  }

  key = key_for(shelf, heap)
  expect renamed(shelf, key, each("", "   ", "\u{3000}\t")) fails Refusal.untitled
  expect renamed(shelf, key, " Twin ") fails Refusal.already_shelved
  expect renamed(shelf, key, " Heap ") == shelf[key]
  for title in ["twin", "Firmer", "Fuller"] {
    expect renamed(shelf, key, title).display.title == title
  }
}

// The length of a title picks the names of the fruit, which mustn't make any other difference.
test "a renamed display plays out just as it did, whatever its cast" {
  var shelf = Shelf()
  put(edit shelf, heap, [miss, swap])
  key = key_for(shelf, heap)
  as_shelved = play_by_hints(shelf[key].level()) else panic("it was shelved")
  for size in 2..42 {
    entry = renamed(shelf, key, "é".repeat(size / 2) + "a".repeat(size % 2))
    expect entry.can_be_mended()
    expect play_by_hints(entry.level())?.pile.bodies == as_shelved.pile.bodies
  }
}

type Word = ash | elm | oak
type Step = shelve(Word) | rename(from: Word, to: Word) | earn(Word, Stars) | remove(Word)
type Steps = List<Step> where it.size <= 16

fn titled(word: Word) -> Display { Display { ..heap, title: word.name } }

test "the shelf agrees with a plain list, as titles are given up and taken again" (steps: Steps) {
  var shelf = Shelf(), model = List<(Word, Stars)>()
  for step in [Step.shelve(:ash), :earn(:ash, 2), :rename(:ash, :elm), :shelve(:ash)] + steps {
    match step {
      :shelve(word) => {
        put(edit shelf, titled(word), [swap])
        if not model.any(it => it.0 == word) { model.push((word, 0)) }
      }
      :rename(from, to) => if model.find_where(it => it.0 == from) is some(at) {
        if from != to and model.any(it => it.0 == to) {
          expect rename(edit shelf, titled(from), to.name) fails Refusal.already_shelved
        } else {
          rename(edit shelf, titled(from), to.name)
          model[at].0 = to
        }
      }
      :earn(word, stars) => if model.find_where(it => it.0 == word) is some(at) {
        key = key_for(shelf, titled(word))
        shelf[key].record(stars)
        model[at].1 = max(model[at].1, stars)
      }
      :remove(word) => {
        _ = shelf.swap_remove(key_for(shelf, titled(word)))
        model.retain(it => it.0 != word)
      }
    }

    expect oldest_first(shelf).map(((_, it)) => (it.display, it.stars))
      == model.map(((word, stars)) => (titled(word), stars))
  }
}
