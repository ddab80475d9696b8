// What the page's tests share.
import test_tabs {
  BoundingBox, BrowserTab, TestColor, becomes_true, css, open_blank_tab, open_tab, wait,
}
import ./camera { Camera }
import ./filling { Filling, rows_of, write_rows }
import ./stand { RowCount, Stand }
import ./tomato { Girth }
import ./vector { Vector }

pub fn open_game(address: Str = "/", browser: Str = "tab") -> BrowserTab {
  tab = open_tab(address, browser: browser)
  tab.set_frame_rate(10)
  wait(100ms)
  tab
}

pub fn open_on_phone(width: Int, height: Int, address: Str = "/") -> BrowserTab {
  tab = open_blank_tab()
  tab.add_touch_screen()
  tab.resize(width, height)
  visit(tab, address)
  tab
}

// Whether all of the target is in the window. A scroll stops at a whole pixel.
pub fn is_on_screen(tab: BrowserTab, target: Str, width: Int, height: Int) -> Bool {
  box = tab.bounding_box(target)
  min(box.x, box.y) > -1.0
    and box.x + box.width < F64(width + 1)
    and box.y + box.height < F64(height + 1)
}

// Where a point in the world is on the canvas, in pixels, when the pyramid has this many rows.
pub fn pixel_of(tab: BrowserTab, rows: RowCount, x: F64, y: F64) -> Vector {
  camera = Camera(Stand { rows })
  scale = tab.bounding_box(css("canvas")).width / camera.width()
  Vector { x: x - camera.left, y: camera.top - y } * scale
}

// The part of the picture that a tomato on the tray can reach, even one that overhangs its end.
pub fn room_for_fruit(tab: BrowserTab, rows: RowCount) -> BoundingBox {
  canvas = tab.bounding_box(css("canvas"))
  left = pixel_of(tab, rows, -Stand { rows }.half_width() - Girth.large.radius, 0.0).x
  BoundingBox { ..canvas, x: canvas.x + left, width: canvas.width - left }
}

pub fn color_at(tab: BrowserTab, rows: RowCount, x: F64, y: F64) -> TestColor {
  pixel = pixel_of(tab, rows, x, y)
  tab.color_at(css("canvas"), pixel.x, pixel.y)
}

pub fn is_ripe(color: TestColor) -> Bool { color.r > 190 and color.r > color.g + 70 }
pub fn is_brown(color: TestColor) -> Bool { 170 > color.r > color.g > color.r - 70 }
pub fn is_white(color: TestColor) -> Bool { min(color.r, min(color.g, color.b)) > 200 }

pub fn set_aim(tab: BrowserTab, height: Int, strength: Int) {
  tab.type("Height", "{height}")
  tab.type("Strength", "{strength}")
}

pub fn wait_for_verdict(tab: BrowserTab) {
  expect becomes_true(20s, () => not tab.has_text(css(".chalkboard"), "…"))
}

pub fn throw(tab: BrowserTab, height: Int, strength: Int) {
  set_aim(tab, height, strength)
  tab.click("Throw")
  wait_for_verdict(tab)
}

pub fn score(tab: BrowserTab) -> List<Text> { tab.texts(css(".chalkboard dd")) }
pub fn remark(tab: BrowserTab) -> Text { tab.texts(css(".remark")).join("") }

pub fn aim_shown(tab: BrowserTab) -> List<Text> { tab.texts(css(".dial .number")) }
pub fn throws_shown(tab: BrowserTab) -> Text { score(tab)[3] }

pub fn point_at(tab: BrowserTab, rows: RowCount, x: F64, y: F64) {
  pixel = pixel_of(tab, rows, x, y)
  tab.point_at(css("canvas"), pixel.x, pixel.y)
}

// The draft's rows, written as they are in a link.
pub fn draft_rows(tab: BrowserTab) -> Text {
  row_count = tab.texts(css(".stepper b"))[0].to_int() else panic("it's a number")
  write_rows(List.filled_by(row_count, row => {
    List.filled_by(row + 1, column => {
      name = tab.name_of(place(row, column))
      Filling.all.first_where(it => name.ends_with(": {it.label}")) else panic("it's named {name}")
    })
  }))
}

// The counts of small, medium and large.
pub fn draft_basket(tab: BrowserTab) -> List<Text> { copy tab.texts(css(".stepper b"))[1..] }

// Rows count from the top, and from 0.
pub fn place(row: Int, column: Int) -> Text { css("#place-{row}-{column}") }

// Changes each place of the draft that differs from these rows.
pub fn build(tab: BrowserTab, rows: Str) {
  before = rows_of(draft_rows(tab))
  for row, fillings in rows_of(rows) {
    for column, filling in fillings {
      if filling == before[row][column] { continue }
      tab.click(filling.label)
      tab.click(place(row, column))
    }
  }
}

pub fn stars_in(tab: BrowserTab, selector: Str) -> Int { tab.count(css("{selector} .earned")) }

pub fn card(tab: BrowserTab) -> List<Text> { tab.texts(css(".result h2, .result p")) }

pub fn throw_as_hinted(tab: BrowserTab) {
  tab.click("Hint")
  tab.click("Throw")
  wait_for_verdict(tab)
}

// Each throw is a size, a height and a strength.
pub fn throw_each(tab: BrowserTab, throws: [(Girth, Int, Int)]) {
  for (girth, height, strength) in throws {
    tab.click(css(".basket button", showing: girth.label))
    throw(tab, height, strength)
  }
}

// Builds a display from the first draft, and starts its trial.
pub fn try_soft_spot(tab: BrowserTab) {
  tab.click("Build a display")
  tab.type("Title", " Soft Spot ")
  build(tab, "g-vx-ooo")
  for step in ["Add a large", "Add a small", "Take away a medium"] { tab.click("{step} tomato") }
  tab.click("Try it")
}

// Each display on the shelf, with its stars.
pub fn shelf_shown(tab: BrowserTab) -> List<(Text, Int)> {
  titles = tab.texts(css(".shelf li b"))
  List.filled_by(titles.size, at => (titles[at], stars_in(tab, ".shelf li:nth-child({at + 1})")))
}

pub fn heading(tab: BrowserTab) -> Text { tab.texts(css(".chalkboard h2")).join("") }

pub const soft_spot_solution: List<(Girth, Int, Int)> = [(:large, 18, 35), (:small, 34, 25)]

pub const soft_spot_link = "/?rows=g-vx-ooo&basket=sl&throws=l18.35-s34.25&title=Soft%20Spot"

pub const heap_link = "/?rows=x-oo-ooo&basket=smml&throws=m32.60&title=Heap"

// Heap's display as a browser saves it, and the file that has its place on the shelf.
pub const heap_json = `{"title":"Heap","rows":[["bruised"],["ordinary","ordinary"],["ordinary","ordinary","ordinary"]],"basket":{"small":1,"medium":2,"large":1}}`
pub const heap_file = "shelf/{heap_json}"

pub const big_link =
  "/?rows=x-sx-ooo-osox-oosoo-fooofo&basket=ssmmll&throws=s82.70-l64.55-m33.75-s86.20&title=Big"

pub fn visit(tab: BrowserTab, address: Str) {
  tab.visit(address)
  tab.set_frame_rate(10)
  wait(100ms)
}

pub fn reload(tab: BrowserTab) {
  tab.reload()
  tab.set_frame_rate(10)
  wait(100ms)
}

// Presses a Copy link, and returns what it shows and copies, without the site's name.
pub fn copy_link(tab: BrowserTab, button: Str = "Copy link") -> Text {
  tab.click(button)
  wait(100ms)
  address = tab.value("Link")
  expect tab.copied() == address and tab.is_visible("Copied. Send it to a friend.")
  tab.click("Close")
  (scheme, rest) = address.cut_text("://")
  expect scheme is "http" | "https"
  "/{rest?.cut('/').1 else ""}"
}

pub fn rename(tab: BrowserTab, from: Str, to: Str) {
  tab.click("Rename {from}")
  tab.type(css("dialog input"), to)
  tab.click("Save")
  wait(100ms)
}

// If several displays have this title, it's the first that goes.
pub fn remove(tab: BrowserTab, title: Str) {
  at = tab.texts(css(".shelf li b")).find(title) else panic("{title} isn't on the shelf")
  tab.click(css(".shelf li:nth-child({at + 1}) [aria-label=\"Remove {title}\"]"))
  tab.click("Remove")
  wait(100ms)
}
