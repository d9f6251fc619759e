// Saves the sheet. A file is made from the very element that's on the screen, so the two match.
import browser
import widgets/toasts
import ./playback
import ./sheet/sheet
import ./studio
import ./titles

const pixels_to_a_unit = 3.0

pub fn save_svg() {
  Files.download(snapshot())
  toasts.show("Saved the sheet as an SVG.", kind: :success)
}

pub action save_png() {
  skip if running

  name = file_name()
  picture = await rasterize(snapshot()) catch _ { none }
  if picture is some(blob) {
    Files.download(File([blob], "{name}.png", type: "image/png"))
    toasts.show("Saved the sheet as a PNG.", kind: :success)
  } else {
    toasts.show("This browser couldn't make a PNG. Try the SVG.", kind: :error)
  }
}

fn file_name() -> Text { titles.file_name(studio.title) }

// The courtship is paused, so that the screen goes on showing what was saved.
fn snapshot() -> File {
  playback.pause()
  drawn = document.query_selector("#sheet") else panic("the sheet is always drawn")
  File([XMLSerializer().serialize_to_string(drawn)], "{file_name()}.svg", type: "image/svg+xml")
}

fn rasterize(svg: File) -> Blob? {
  image = document.create_element("img")

  // An SVG could hold a script, so this needs the opt-out. This one is the page's own markup.
  address = URL.any_create_object_url(svg)
  image.src = address
  await image.decode()
  canvas = OffscreenCanvas(sheet.width * pixels_to_a_unit, sheet.height * pixels_to_a_unit)
  pen = try canvas.get_context("2d")
  pen.draw_image(image, 0, 0, canvas.width, canvas.height)
  URL.revoke_object_url(address)
  await canvas.convert_to_blob(type: "image/png")
}
