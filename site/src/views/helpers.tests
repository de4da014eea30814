import test_tabs { BrowserTab, css }

pub fn melody(tab: BrowserTab) -> Text { tab.texts(css(".bead")).join(" ") }
