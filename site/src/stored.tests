// Reads and fills the browser's storage.
import json
import test_tabs { BrowserTab }
import ./examples { Example }
import ./sketch { Sketch }

pub fn saved_sketch(tab: BrowserTab) -> Sketch {
  text = tab.stored(:local, "sketch") else return Example.shower.sketch()
  json.try_decode<Sketch>(text) else panic("the page saves a sketch that can be read")
}

// Those of the rail, the hem and the draft that are there.
pub fn saved_lines(tab: BrowserTab) -> List<List<(Int, Int)>> {
  Sketch { rail, hem, draft, .. } = saved_sketch(tab)
  [rail, hem, draft].filter_map(it => it.map(stroke => stroke.map(spot => (spot.x, spot.y))))
}

// Chromium keeps 5 MiB of text for a site, of which the test tab takes about 100 bytes.
pub fn fill_storage(tab: BrowserTab) {
  used = tab.stored_keys(:local).sum(key => key.size + (tab.stored(:local, key)?.size else 0))
  tab.store(:local, "ballast", "x".repeat(5 * 1024 * 1024 - used - 170))
}
