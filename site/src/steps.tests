// Steps that several files' page tests share.
import test_tabs { BrowserTab, css, open_tab }

pub const words_field = "Spell the words the way they sound"

pub fn write(tab: BrowserTab, words: Str) { tab.type(words_field, words) }

// Opens the page with these words, ready to play.
pub fn open_with(words: Str) -> BrowserTab {
  tab = open_tab("/")
  write(tab, words)
  tab.press("escape")
  tab
}

pub fn sounding(tab: BrowserTab) -> List<Text> { tab.texts(css(".syllable.sounding")) }

pub fn upcoming(tab: BrowserTab) -> List<Text> { tab.texts(css(".syllable.upcoming")) }

pub fn keys_down(tab: BrowserTab) -> List<Text> { tab.texts(css(".key.down b")) }
