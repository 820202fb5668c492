// Helpers for tests that read what the page says.
import test_tabs { BrowserTab, css }

pub fn number_in(tab: BrowserTab, selector: Str) -> Int {
  tab.texts(css(selector))[0].replace(",", "").to_int() else panic("{selector} isn't a number")
}

// The four counts: painted, on the way, on porches and delivered.
pub fn ledger(tab: BrowserTab) -> List<Text> { tab.texts(css(".ledger b")) }

// The toolbar's line, such as "150 of 12,000 friendships".
pub fn room(tab: BrowserTab) -> Text { tab.texts(css(".room"))[0] }

// The first number in that line.
pub fn friendships(tab: BrowserTab) -> Int {
  room(tab).cut(' ').0.replace(",", "").to_int() else panic("the room doesn't begin with a number")
}

pub fn rows(tab: BrowserTab) -> List<Text> { tab.texts(css("tbody tr")) }

// The name and amounts of the ranking's current row.
pub fn current(tab: BrowserTab) -> List<Text> { tab.texts(css(".current")) }

// The number in the story's heading, if a coconut is being followed.
pub fn followed(tab: BrowserTab) -> Int? {
  (heading, _) = (try tab.texts(css("h2")).first()).cut_text(", from")
  heading.replace("Coconut ", "").replace(",", "").to_int()
}

// Whether a part of a table's row shows whole, below the header.
pub fn shows_whole(tab: BrowserTab, selector: Str) -> Bool {
  (part, header, box) = (
    tab.bounding_box(css(selector)),
    tab.bounding_box(css("thead th:first-child")),
    tab.bounding_box(css(".choices")),
  )
  header.y + header.height <= part.y and part.y + part.height <= box.y + box.height
}
