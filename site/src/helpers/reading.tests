// Reads back the words and the figures that the page shows.
import test_tabs { BrowserTab, css, open_tab }
import ./playing { skip }

pub fn aboard(tab: BrowserTab) -> List<Text> { tab.texts(css(".basket .aboard")) }

pub const starter_items: List<Text> = ["Detergent jug", "Lemonade bottle", "Sliding iron"]

// The heading of the list of changes, and then each change.
pub fn changes(tab: BrowserTab) -> List<Text> { tab.texts(css(".changes h2, .changes li")) }

// The result's distance, and then how that compares with the rival's.
pub fn distances(tab: BrowserTab) -> List<Text> { tab.texts(css(".distance, .margin")) }

// The distance, the headline and the advice that a link's ride ends with.
pub fn result_of(link: Str) -> List<Text> {
  tab = open_tab(link)
  skip(tab)
  tab.texts(css(".distance, .verdict h2, .verdict p"))
}

pub fn pegs_won(tab: BrowserTab) -> Int { tab.count(css("[role=tab] .peg.won")) }

// These four read the list of tries, from its top.
pub fn numbers(tab: BrowserTab) -> List<Int> {
  tab.texts(css("td.try-number"))
    .map(text => text.strip_prefix("Try ")?.to_int() else panic("that isn't a try's number"))
}

pub fn rows(tab: BrowserTab) -> List<Text> {
  cells = tab.texts(css("td.try-number, td.try-distance, td.try-headline"))
  cells.chunks(3).map(row => row.join(", "))
}

pub fn pegs_of(tab: BrowserTab, position: Int) -> List<Text> {
  tab.texts(css("tbody tr:nth-child({position}) .try-pegs span"))
}

pub fn pins(tab: BrowserTab) -> List<Text> {
  tab.texts(css("tr:has([aria-pressed=true]) .try-number"))
}
