// Ready-made courtships, which show what the pond can do.
import ./courtship { Courtship }
import ./dance { Dance }
import ./pond { Place, Places }
import ./rhythm { Rhythm }

pub data Study { key name: Text, courtship: Courtship }

const side_by_side = between(Place { x: -130, y: -230 }, Place { x: 130, y: -230 })

pub const shy_reply = Courtship {
  call: evenly(5, from: 0, step: 300),
  answer: evenly(5, from: 1800, step: 300),
  places: between(Place { x: -138, y: -238 }, Place { x: 138, y: -238 }),
  dance: Dance { petals: 12, layers: 3 },
}

pub const all: List<Study> = [
  Study { name: "Shy reply", courtship: shy_reply },
  Study {
    name: "In step",
    courtship: Courtship {
      call: evenly(7, from: 0, step: 450),
      answer: evenly(7, from: 0, step: 450),
      places: side_by_side,
      dance: Dance { petals: 8, layers: 3 },
    },
  },
  Study {
    name: "Cutting in",
    courtship: Courtship {
      call: tapped([0, 200, 400, 600, 3000, 3200, 3400, 3600]),
      answer: evenly(4, from: 1500, step: 200),
      places: side_by_side,
      dance: Dance { petals: 8, layers: 3 },
    },
  },
  Study {
    name: "Circling",
    courtship: Courtship {
      call: evenly(6, from: 1500, step: 600),
      answer: evenly(6, from: 0, step: 600),
      places: between(Place { x: -345, y: -20 }, Place { x: -10, y: 40 }),
      dance: Dance { petals: 12, layers: 2 },
    },
  },
]

fn evenly(count: Size, from: Int, step: Int) -> Rhythm {
  tapped(List.filled_by(count, i => from + i * step))
}

fn tapped(times: [Int]) -> Rhythm { Rhythm.from_times(times) else panic("not a rhythm") }

fn between(call: Place, answer: Place) -> Places {
  Places.checked(call, answer) else panic("not places to start from")
}
