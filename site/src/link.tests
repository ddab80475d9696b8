import ./display { fit_title }
import ./filling { Filling, rows_of }

const soft_spot = "rows=g-vx-ooo&basket=sl&throws=l18.35-s34.25&title=Soft%20Spot"

test "a link is written as README.md shows, and read whatever else is in it" {
  link = Link {
    display: Display {
      title: "Soft Spot",
      rows: rows_of("g-vx-ooo"),
      basket: Basket { small: 1, medium: 0, large: 1 },
    },
    throws: [
      Aim { girth: :large, height: 18, strength: 35 },
      Aim { girth: :small, height: 34, strength: 25 },
    ],
  }

  expect link.query() == soft_spot
  query = each(
    soft_spot,
    "from=chat&title=%20Soft+Spot%20&throws=l18.35-s34.25&basket=ls&rows=g-vx-ooo",
    "{soft_spot}&title=Another",
  )
  expect Link.read(query) == link
}

test "a link with a part that's missing or badly written isn't read" {
  (good, bad) = each(
    ("rows=g-vx-ooo", ""),
    ("basket=sl", ""),
    ("throws=l18.35-s34.25", ""),
    ("title=Soft%20Spot", ""),
    ("-ooo", "-oo"),
    ("-vx", "-vq"),
    ("=sl", "="),
    ("=sl", "=ssmmmll"),
    ("=sl", "=sx"),
    ("l18.35-s34.25", ""),
    ("34.25", "34.25-"),
    ("l18.35", "18.35"),
    ("l18.35", "é18.35"),
    ("l18.35", "l18"),
    ("l18.35", "l.35"),
    ("l18.35", "l%2B18.35"),
    ("l18.35", "l18.35.1"),
    ("l18.35", "l18.0"),
    ("l18.35", "l18.101"),
    ("l18.35", "l99999999999999999999.35"),
    ("Soft%20Spot", "abcdefghijklmnopqrstuvwxyzabcde"),
  )
  query = soft_spot.replace(good, bad)
  expect is_meant_as_link(query) and Link.read(query) is none
}

expect not is_meant_as_link("") and not is_meant_as_link("from=chat&subtitle=rows")
expect ["rows", "basket=", "throws=m1.1", "from=chat&title=T"].all(it => is_meant_as_link(it))

test "any link reads back as it was written" (
  title: Text,
  fillings: [Filling; 21],
  girths: [Girth; 6],
  throws: [Aim; 6],
  number: u8,
) {
  (row_count, count) = (3 + Int(number) % 4, 1 + Int(number) / 4 % 6)
  rows = List.filled_by(row_count, row => copy fillings[row * (row + 1) / 2..][..row + 1])
  basket = Basket.holding(girths[..count]) else panic("it holds one to six")
  display = Display { title: fit_title(title), rows, basket }.trimmed()
  link = Link { display, throws: copy throws[..count] }
  expect Link.read(link.query()) == link
}

test "a title may hold anything that has a meaning in an address" {
  link = Link.read(soft_spot) else panic("it's well written")
  odd = Link { ..link, display: Display { ..link.display, title: "a+b&rows=#1 100% 🍅?" } }
  expect Link.read(odd.query()) == odd and not odd.query().has('#')
}
