// A courtship as text for an address, such as "0.300_1800_-138.-238.138.-238_12.3_For Jo". Its
// parts are the call, the answer, the starting places, the dance and the title. A title may hold
// anything, so an unusual framing goes on the end of the dance, as in "12.3.print.card.90". Its
// width is always in millimeters, and is followed by ".inches" if it's to be shown in those.
import ./courtship { Courtship }
import ./dance { Dance, Layers, Petals }
import ./framing { Framing, Paper, Units, View }
import ./pond { Coordinate, Place, Places }
import ./rhythm { Rhythm }

pub fn write(courtship: Courtship, title: Str, framed: Framing) -> Text {
  (call, answer) = (courtship.places.call, courtship.places.answer)
  units = if framed.units == :millimeters { "" } else { ".{framed.units.name}" }
  frame = if framed == framing.usual {
    ""
  } else {
    ".{framed.view.name}.{framed.paper.name}.{framed.width}{units}"
  }

  parts: List<Text> = [
    courtship.call.beats.map(beat => "{beat}").join("."),
    courtship.answer.beats.map(beat => "{beat}").join("."),
    "{call.x}.{call.y}.{answer.x}.{answer.y}",
    "{courtship.dance.petals}.{courtship.dance.layers}{frame}",
  ]

  if title.is_empty() { parts.join("_") } else { "{parts.join("_")}_{title}" }
}

pub fn read(text: Str) -> (Courtship, Text, Framing)? {
  parts = text.split('_').list()
  [call, answer, starts, steps, ..] = parts else return none
  [call_x, call_y, answer_x, answer_y] = (try numbers(starts)) else return none
  words = steps.split('.').list()
  [petals, layers, ..] = words else return none
  courtship = Courtship {
    call: try Rhythm.from_times(try numbers(call)),
    answer: try Rhythm.from_times(try numbers(answer)),
    places: try Places.checked(try place(call_x, call_y), try place(answer_x, answer_y)),
    dance: Dance {
      petals: try Petals.of(try petals.to_int()),
      layers: try Layers.of(try layers.to_int()),
    },
  }

  (courtship, parts[4..].join("_"), try read_framing(words[2..]))
}

fn read_framing(words: [Str]) -> Framing? {
  if words.is_empty() { return framing.usual }
  [view, paper, width, ..] = words else return none
  units = match words[3..] {
    [] => Units.millimeters
    [name] => try Units.from_name(name)
    else => return none
  }

  Framing.checked(try View.from_name(view), try Paper.from_name(paper), try width.to_int(), units)
}

fn place(x: Int, y: Int) -> Place? { Place { x: try Coordinate.of(x), y: try Coordinate.of(y) } }

fn numbers(part: Str) -> List<Int>? {
  var found = List<Int>()
  if part.is_empty() { return found }
  for word in part.split('.') { found.push(try word.to_int()) }

  found
}
