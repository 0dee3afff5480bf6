// Reads the teacher's tables off a screen.
import test_tabs { BrowserTab, css }

pub fn headings(tab: BrowserTab) -> List<Text> { tab.texts(css("thead th")) }

// The first column is number 1.
pub fn column(tab: BrowserTab, number: Int) -> List<Text> {
  tab.texts(css("tbody td:nth-child({number})"))
}

// Returns the name that begins each of a column's cells, without its address or letter.
pub fn names_in(tab: BrowserTab, number: Int) -> List<Text> {
  column(tab, number).map(it => Text(it.cut(' ').0))
}
