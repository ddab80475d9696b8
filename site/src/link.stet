// A display and its solution, written as the query of the page's address.
import url
import ./aim { Aim, Height, Strength }
import ./display { Basket, Display, Title }
import ./filling { read_rows, write_rows }
import ./tomato { Girth }

// Reading one doesn't say that the throws mend the display. The shelf decides that.
pub data Link { display: Display, throws: List<Aim> }

table letter_of(girth: Girth) -> Str {
  :small  => "s"
  :medium => "m"
  :large  => "l"
}

pub fn Link.query(self) -> Text {
  rows = write_rows(@display.rows)
  basket = @display.basket.girths().map(girth => letter_of(girth)).join("")
  throws = @throws.map(aim => "{letter_of(aim.girth)}{aim.height}.{aim.strength}").join("-")
  "rows={rows}&basket={basket}&throws={throws}&title={@display.title.percent_encode()}"
}

// Whether it has any of a link's four parts.
pub fn is_meant_as_link(query: Str) -> Bool {
  url.parse_query(query).any(it => it.name is "rows" | "basket" | "throws" | "title")
}

pub fn Link.read(query: Str) -> Link? {
  rows = try read_rows(try url.find_param(query, "rows"))
  basket = try read_basket(try url.find_param(query, "basket"))
  throws = try read_throws(try url.find_param(query, "throws"))
  title = try Title.of(try url.find_param(query, "title"))
  Link { display: Display { title, rows, basket }.trimmed(), throws }
}

fn read_girth(letter: Str) -> Girth? { Girth.all.first_where(it => letter_of(it) == letter) }

fn read_basket(letters: Str) -> Basket? {
  var girths = List<Girth>()
  for letter in letters.chars { girths.push(try read_girth("{letter}")) }
  Basket.holding(girths)
}

fn read_throws(text: Str) -> List<Aim>? {
  var throws = List<Aim>()
  for throw in text.split('-') {
    girth = try read_girth(throw.first_chars(1))
    (height, some(strength)) = throw.bytes[1..].cut('.') else return none
    throws.push(Aim {
      girth,
      height: try Height.of(try height.parse_digits(10)),
      strength: try Strength.of(try strength.parse_digits(10)),
    })
  }

  throws
}
