// Opens a log in the page, and reads back what several files of tests look at.
import test_tabs { BrowserTab, css, open_tab }

pub fn open_with(log: Str) -> BrowserTab {
  tab = open_tab("/")
  tab.click("Paste or edit")
  tab.type("Log", log)
  tab.click("Rebuild the session")
  tab
}

// A long log is slow to type.
pub fn open_as_file(log: Str) -> BrowserTab {
  tab = open_tab("/")
  tab.add_file("log.csv", "text/csv", log.bytes)
  tab.drop_files(css(".page"), ["log.csv"])
  tab
}

// The chosen freeze's cause, number, headline, time and explanation, or else why there's none.
pub fn card(tab: BrowserTab) -> List<Text> {
  tab.texts(css(".freeze-card .cause, .count, .freeze-card h3, .freeze-card p:not(.advice)"))
}

pub fn advice(tab: BrowserTab) -> List<Text> { tab.texts(css(".advice")) }

pub fn copy_findings(tab: BrowserTab) -> Text {
  tab.click("Copy findings")
  tab.copied() else panic("the findings were copied")
}
