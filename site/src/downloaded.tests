// Fetches a download from the page. saved_png.tests reads a PNG back.
import test_tabs { BrowserTab, becomes_true }

pub fn download(tab: BrowserTab, button: Str) -> List<u8> {
  earlier = tab.downloads().size
  tab.click(button)
  expect becomes_true(10s, () => tab.downloads().size > earlier)
  tab.downloads()[earlier].body
}
