// Steps and questions that the page's tests share.
import test_tabs { BrowserTab, css }

// The caption's rows, without the spaces that keep a number beside its name.
pub fn caption_rows(tab: BrowserTab) -> List<Text> {
  tab.texts(css(".caption p")).map(row => row.replace("\u{a0}", " "))
}

pub fn standings(tab: BrowserTab) -> List<Text> { tab.texts(css(".legend li")) }
