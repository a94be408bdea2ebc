// Pressing and reading the parts of the page that several scenes use.
import test_tabs { BrowserTab, css }

pub fn click_each(tab: BrowserTab, labels: [Str]) {
  for label in labels { tab.click(label) }
}

// From the cards at the top of a shortlist.
pub fn headlines(tab: BrowserTab) -> List<Text> { tab.texts(css(".step h2")) }

// Each card's headline, and then its paragraph.
pub fn cards(tab: BrowserTab) -> List<Text> { tab.texts(css(".step h2, .step p")) }

// These three go down the timeline, which has the live offers and then the line.
pub fn names(tab: BrowserTab) -> List<Text> { tab.texts(css(".who strong")) }
pub fn verdicts(tab: BrowserTab) -> List<Text> { tab.texts(css(".verdict strong")) }
pub fn turns(tab: BrowserTab) -> List<Text> { tab.texts(css(".verdict small")) }

// What the offer screen says of the date that it shows.
pub fn consequences(tab: BrowserTab) -> List<Text> { tab.texts(css(".consequences p")) }

// Newest first.
pub fn history_entries(tab: BrowserTab) -> List<Text> { tab.texts(css(".history p")) }
