// Reads back what a page shows.
import test_tabs { BrowserTab, css }

// Reads the texts that match, and joins each `width` of them into a row.
pub fn rows_on(tab: BrowserTab, selector: Str, width: Int, gap: Str = " | ") -> List<Text> {
  tab.texts(css(selector)).chunks(width).map(cells => cells.join(gap))
}

pub fn bars(tab: BrowserTab, prompt: Int) -> List<Text> {
  rows_on(tab, "#prompt-{prompt} .bar > :not(.fill, button)", 3)
}

pub fn standings_on(tab: BrowserTab) -> List<Text> {
  rows_on(tab, ".standings .rank, .standings .name, .standings .points", 3)
}

// Each of the answers that matched nothing, and how many times it was given.
pub fn unmatched_on(tab: BrowserTab) -> List<Text> {
  rows_on(tab, ".unmatched tbody td:not(:last-child)", 2, gap: " ")
}
