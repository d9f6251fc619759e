// A PNG's resolution, which a browser's canvas has no way to set.
import crc

const signature_size = 8

// A chunk has its length and its kind before its data, and a checksum after.
const chunk_overhead = 12

// Returns none unless the file is made of whole chunks.
pub fn with_resolution(png: [u8], pixels_to_a_meter: u32) -> List<u8>? {
  if png.size < signature_size { return none }
  var marked: List<u8> = png[..signature_size]
  var at = signature_size
  while at < png.size {
    end = at + chunk_overhead + Int(try png.be32(at))
    if end > png.size { return none }
    kind = png[at + 4..at + 8]

    // A file may have only one resolution, and it has to come before the pixels.
    if kind != "pHYs".bytes { marked.extend(png[at..end]) }
    if kind == "IHDR".bytes { marked.extend(resolution_chunk(pixels_to_a_meter)) }
    at = end
  }

  marked
}

// Its data is the pixels to a unit across, the same down, and a 1 to say that the unit is a meter.
fn resolution_chunk(pixels_to_a_meter: u32) -> List<u8> {
  var chunk = List<u8>()
  chunk.put_be32(9)
  chunk.extend("pHYs")
  chunk.put_be32(pixels_to_a_meter)
  chunk.put_be32(pixels_to_a_meter)
  chunk.push(1)
  chunk.put_be32(crc.crc32(0, chunk[4..]))
  chunk
}
