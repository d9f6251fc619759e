// A courtship as text for an address, such as "0.300_1800_-138.-238.138.-238_12.3_For Jo". Its
// parts are the call, the answer, the starting places, the dance and the title.
import ./courtship { Courtship }
import ./dance { Dance, Layers, Petals }
import ./pond { Coordinate, Place, Places }
import ./rhythm { Rhythm }

pub fn write(courtship: Courtship, title: Str) -> Text {
  (call, answer) = (courtship.places.call, courtship.places.answer)
  parts: List<Text> = [
    courtship.call.beats.map(beat => "{beat}").join("."),
    courtship.answer.beats.map(beat => "{beat}").join("."),
    "{call.x}.{call.y}.{answer.x}.{answer.y}",
    "{courtship.dance.petals}.{courtship.dance.layers}",
  ]

  if title.is_empty() { parts.join("_") } else { "{parts.join("_")}_{title}" }
}

pub fn read(text: Str) -> (Courtship, Text)? {
  parts = text.split('_').list()
  [call, answer, starts, steps, ..] = parts else return none
  [call_x, call_y, answer_x, answer_y] = (try numbers(starts)) else return none
  [petals, layers] = (try numbers(steps)) else return none
  courtship = Courtship {
    call: try Rhythm.from_times(try numbers(call)),
    answer: try Rhythm.from_times(try numbers(answer)),
    places: try Places.checked(try place(call_x, call_y), try place(answer_x, answer_y)),
    dance: Dance { petals: try Petals.of(petals), layers: try Layers.of(layers) },
  }

  (courtship, parts[4..].join("_"))
}

fn place(x: Int, y: Int) -> Place? { Place { x: try Coordinate.of(x), y: try Coordinate.of(y) } }

fn numbers(part: Str) -> List<Int>? {
  var found = List<Int>()
  if part.is_empty() { return found }
  for word in part.split('.') { found.push(try word.to_int()) }

  found
}
