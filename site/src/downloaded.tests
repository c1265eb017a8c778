// Fetches a download from the page. saved_png.tests and saved_svg.tests read it back.
import test_tabs { BrowserTab, becomes_true }
import ./saved_svg { SavedSvg }

pub fn download(tab: BrowserTab, button: Str) -> List<u8> {
  earlier = tab.downloads().size
  tab.click(button)
  expect becomes_true(10s, () => tab.downloads().size > earlier)
  tab.downloads()[earlier].body
}

pub fn download_svg(tab: BrowserTab) -> SavedSvg {
  SavedSvg { text: download(tab, "Cloth as SVG").utf8_lossy() }
}
