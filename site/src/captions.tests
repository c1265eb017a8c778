// Reads what the page says.
import test_tabs { BrowserTab, css }

pub fn summary(tab: BrowserTab) -> Text { tab.texts(css(".summary")).join("") }
pub fn hint(tab: BrowserTab) -> Text { tab.texts(css(".caption [role=status]")).join("") }
pub fn tool(tab: BrowserTab) -> Text { tab.name_of(css(".tools [aria-pressed=true]")) }

// The words beside a slider's name.
pub fn reading(tab: BrowserTab, slider: Str) -> Text {
  [words] = tab.texts(css("label:has([aria-label={slider}]) small")) else panic("it has one")
  words
}

pub fn shows_opacity(tab: BrowserTab, percent: Int) -> Bool {
  tab.value("Opacity") == "{percent}" and reading(tab, "Opacity") == "{percent}%"
}
