// The display that the player is building, which the browser keeps.
import storage
import ./display { Basket, Display, Title, first_draft }
import ./filling { Filling }

live saved = storage.slot("draft", first_draft)
pub live display = @saved.value

pub fn replace_with(other: Display) { @saved.set(other) }
pub fn set_title(title: Title) { @saved.change(it => it.title = title) }
pub fn set_basket(basket: Basket) { @saved.change(it => it.basket = basket) }
pub fn add_row() { @saved.change(it => it.add_row()) }
pub fn remove_row() { @saved.change(it => it.remove_row()) }

pub fn fill(row: Size, column: Size, filling: Filling) {
  @saved.change(it => it.fill(row, column, filling))
}
