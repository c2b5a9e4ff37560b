// Steps that several files' page tests share.
import test_tabs { BrowserTab }

pub const words_field = "Spell the words the way they sound"

pub fn write(tab: BrowserTab, words: Str) { tab.type(words_field, words) }
