// Saves the view that's showing. A file is made from the very element that's on the screen, so the
// two match.
import browser
import widgets/toasts
import ./playback
import ./png
import ./sheet/ink
import ./sheet/sheet
import ./studio
import ./titles

const pixels_to_a_unit = 3.0

// A print has 300 pixels to the inch, which a PNG records as a whole number to the meter.
const pixels_to_a_millimeter = 300.0 / 25.4
const pixels_to_a_meter = 11_811

pub fn save_svg() {
  Files.download(snapshot())
  toasts.show("Saved the sheet as an SVG.", kind: :success)
}

pub action save_png() {
  skip if running

  name = file_name()
  picture = await photograph() catch _ { none }
  if picture is some(blob) {
    Files.download(File([blob], "{name}.png", type: "image/png"))
    toasts.show("Saved the sheet as a PNG.", kind: :success)
  } else {
    toasts.show("This browser couldn't make a PNG. Try the SVG.", kind: :error)
  }
}

fn file_name() -> Text {
  name = titles.file_name(studio.title)
  if studio.is_print { "{name}-print" } else { name }
}

// The courtship is paused, so that the screen goes on showing what was saved.
fn snapshot() -> File {
  playback.pause()
  drawn = document.query_selector("#sheet") else panic("the sheet is always drawn")
  File([XMLSerializer().serialize_to_string(drawn)], "{file_name()}.svg", type: "image/svg+xml")
}

fn photograph() -> Blob? {
  if not studio.is_print {
    return await rasterize(
      snapshot(),
      sheet.width * pixels_to_a_unit,
      sheet.height * pixels_to_a_unit,
    )
  }

  paper = studio.framed.paper
  (width, height) = (paper.width * pixels_to_a_millimeter, paper.height * pixels_to_a_millimeter)
  plain = try await rasterize(snapshot(), width.round(), height.round())
  bytes = (await plain.array_buffer()).list()
  Blob([Uint8Array(try png.with_resolution(bytes, pixels_to_a_meter))])
}

fn rasterize(svg: File, width: F64, height: F64) -> Blob? {
  image = document.create_element("img")

  // An SVG could hold a script, so this needs the opt-out. This one is the page's own markup.
  address = URL.any_create_object_url(svg)
  image.src = address
  await image.decode()
  canvas = OffscreenCanvas(width, height)
  pen = try canvas.get_context("2d")

  // A paper isn't a whole number of pixels, which would leave a sliver of its edge see-through.
  pen.fill_style = ink.white
  pen.fill_rect(0, 0, canvas.width, canvas.height)
  pen.draw_image(image, 0, 0, canvas.width, canvas.height)
  URL.revoke_object_url(address)
  await canvas.convert_to_blob(type: "image/png")
}
