// Reads the page's words and figures.
import shading { Vec2 }
import test_tabs { BrowserTab, css }
import ../chart { Place }
import ./driving { point_to, window }

pub fn account(tab: BrowserTab) -> Text {
  figures = tab.texts(css(".account dd"))
  "{figures[0]} = {figures[1..].join(" + ")}"
}

// The logbook's rows, newest first, without their buttons.
pub fn rows(tab: BrowserTab) -> List<Text> {
  tab.click("Logbook")
  cells = tab.texts(css("td:nth-child(-n + 5)"))
  tab.click("Close")
  List.filled_by(cells.size / 5, row => cells[row * 5..row * 5 + 5].join(" | "))
}

// What each of the logbook's rows has in its last column, newest first.
pub fn buttons(tab: BrowserTab) -> List<Text> {
  tab.click("Logbook")
  found = tab.texts(css("td:nth-child(6)"))
  tab.click("Close")
  found
}

// The time of the moment that's shown, and what's listed there.
pub fn stop_shown(tab: BrowserTab) -> List<Text> {
  [tab.texts(css(".times time"))[1]] + tab.texts(css(".change"))
}

// How many edits the timeline marks.
pub fn marks(tab: BrowserTab) -> Int { tab.count(css(".mark")) }

// All that shows in the hint's place.
pub fn notices(tab: BrowserTab) -> List<Text> { tab.texts(css(".hint, .notices p")) }

// Its `sentences` are the belief, and then the truth if that's told.
pub data Card { title: Text, sentences: List<Text>, claims: List<Text> }

pub fn Card.belief(self) -> Text { @sentences[0] }

pub fn open_card(tab: BrowserTab) -> Card? {
  match tab.texts(css(".inspector h2"))[..] {
    [] => none
    [title] => Card {
      title,
      sentences: tab.texts(css(".inspector p")),
      claims: tab.texts(css(".inspector li")),
    }
    else => panic("there's one card at most")
  }
}

// Rests the mouse on a junction, and reads its card.
pub fn card_of(tab: BrowserTab, place: Place, size: Vec2 = window) -> Card {
  point_to(tab, place.at(), size)
  open_card(tab) else panic("no card opened")
}
