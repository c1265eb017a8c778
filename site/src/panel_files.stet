// The panels' files, which are kept in the browser as they were chosen.
import browser
import page
import ./headers
import ./panel { Panel, Side, longest_side }

const folder = "panel/"

pub table Fault | advice: Str {
  wrong_kind    | "That file isn't a PNG or a JPEG."
  unreadable    | "That picture couldn't be read. It may be damaged."
  too_large     | "That picture is too large. A panel can be up to 5,000 pixels a side."
  no_room       | "The browser couldn't store that panel. Its storage may be full."
}

// The panel that's in a chosen file, and its pixels. It fails with a Fault if the file won't do.
pub fn read(file: File) -> (Panel, ImageBitmap) {
  start = await Files.read_bytes(Files.slice(file, 0, headers.signature_size))
  if not headers.is_png_or_jpeg(start else fail Fault.unreadable) { fail Fault.wrong_kind }
  bytes = await Files.read_bytes(file) else fail Fault.unreadable
  if headers.longer_side(bytes) is some(side) and side > longest_side { fail Fault.too_large }

  pixels = await decoded(file) else fail Fault.unreadable
  (some(width), some(height)) =
    (Side.of(pixels.width), Side.of(pixels.height)) else fail Fault.too_large
  (Panel { id: page.uuid(), width, height }, pixels)
}

// The browser turns a photo upright as it decodes it.
fn decoded(file: File) -> ImageBitmap? {
  some(await window.create_image_bitmap(file)) catch _ { none }
}

pub fn store(id: Str, file: File) -> Bool { await Storage.set_file(folder + id, file) }

pub fn pixels_of(id: Str) -> ImageBitmap? {
  :found(file) = await Storage.get_file(folder + id) else return none
  await decoded(file)
}

pub fn ids() -> List<Text> {
  files = await Storage.files(folder) else return []
  files.map(((key, _)) => key[folder.size..])
}

// One that can't be removed now is listed again.
pub fn remove(id: Str) { _ = await Storage.set_file(folder + id, none) }
