import ./aim { Height, Strength }
import ./display { Basket }
import ./filling { rows_of }
import ./tomato { Girth }

const heap = Display {
  title: "Heap",
  rows: rows_of("x-oo-ooo"),
  basket: Basket { small: 1, medium: 2, large: 1 },
}

const miss = Aim { girth: :small, height: 53, strength: 100 }
const swap = Aim { girth: :medium, height: 32, strength: 60 }

fn put(edit shelf: Shelf, display: Display, throws: [Aim]) {
  shelf[key_of(display)] = shelve(shelf, display, throws) else panic("those throws mend it")
}

test "throws that a player couldn't make, or that don't end by mending it, shelve nothing" {
  throws: List<Aim> = each(
    [],
    [Aim { ..swap, strength: 5 }],
    [swap, miss],
    [miss, miss, swap],
    [Aim { ..miss, height: 54 }, swap],
  )
  var shelf = Shelf()
  expect shelve(shelf, heap, throws) is none
  put(edit shelf, heap, [miss, swap])
  expect shelve(shelf, heap, throws) is none
}

test "a display that breaks a rule for building isn't shelved, even if it's mended" {
  expect shelve(Shelf(), Display { ..heap, title: "" }, [swap]) is none
  expect shelve(Shelf(), Display { ..heap, rows: rows_of("o-oo-ooo") }, []) is none
}

test "shelving one again keeps its stars and position, and only a shorter solution" {
  var shelf = Shelf()
  put(edit shelf, heap, [miss, swap])
  put(edit shelf, Display { ..heap, title: "Another" }, [swap])
  shelf[key_of(heap)].record(2)
  shelf[key_of(heap)].record(1)
  for throws in [[swap], [Aim { ..swap, strength: 61 }]] { put(edit shelf, heap, throws) }
  put(edit shelf, heap, [miss, swap])
  expect oldest_first(shelf).map(((_, it)) => (Text(it.display.title), Int(it.stars), it.solution))
    == [("Heap", 2, [swap]), ("Another", 0, [swap])]
}

test "a different title, place or basket makes a different display" {
  var shelf = Shelf()
  displays = [
    heap,
    Display { ..heap, title: "heap" },
    Display { ..heap, rows: rows_of("x-oo-oof") },
    Display { ..heap, basket: Basket { small: 1, medium: 1, large: 2 } },
  ]
  for display in displays { put(edit shelf, display, [swap]) }
  expect oldest_first(shelf).map(((_, it)) => it.display) == displays
}

test "one that's removed and shelved again comes last" {
  var shelf = Shelf()
  for title in ["C", "B", "A"] { put(edit shelf, Display { ..heap, title }, [swap]) }
  _ = shelf.swap_remove(key_of(Display { ..heap, title: "C" }))
  put(edit shelf, Display { ..heap, title: "C" }, [swap])
  expect oldest_first(shelf).map(((_, it)) => Text(it.display.title)) == ["B", "A", "C"]
}

// This follows the ticket's words on a bare pile, with no round and no hints.
fn is_solution(display: Display, throws: [Aim]) -> Bool {
  var pile = display.level("", []).set_out()
  for aim in throws {
    if pile.verdict()?.is_perfect() == true or aim.height > 53 or pile.throw(aim) is none {
      return false
    }

    pile.settle()
  }

  pile.verdict()?.is_perfect() == true
}

type NearTheTop = Int where 28 <= it <= 56

test "a display is shelved exactly when the last throw mends it" (
  throws: [(Girth, NearTheTop, Strength); 3],
) {
  aims = throws.map(((girth, height, strength)) => Aim { girth, height, strength })
  for count in 0..=3 {
    for tried in [aims[..count] + [], aims[..count] + [swap]] {
      expect (shelve(Shelf(), heap, tried) is not none) == is_solution(heap, tried)
    }
  }
}
