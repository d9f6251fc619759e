import ./helpers { courtship_of }

expect write(courtship_of([0, 300], []), "Jo", framing.usual) == "0.300__-120.-200.120.-200_6.2_Jo"
expect read("0_0_-120.-200.120.-200_6.2") is not none

test "a link that's cut short or out of range is refused" {
  expect read(each("", "0_0_-120.-200.120", "0_x_-120.-200.120.-200_6.2")) is none
  expect read(each("0_0_5.5.5.5_6.2", "0_0_-999.0.120.-200_6.2", "0_0_-120.0.120.0_0.2")) is none
}

test "an older link has the usual framing, whatever its title" {
  title = each("A4_100_print", "print.card.90", ".print.card.90", "_", "", "inches")
  (_, linked_title, framed) = read("0_0_-120.0.120.0_6.2_{title}") else panic("a good link")
  expect linked_title == title and Framing.checked(:blueprint, :a4, 160, :millimeters) == framed
}

test "a link with an unknown view or paper, or an impossible width, is refused" {
  expect read("0_0_-120.0.120.0_6.2.print.card.107") is not none
  frame = each(
    "print.a3.90",
    "print.card.108",
    "print.a4.39",
    "print.a4.90.5",
    "print.a4.",
    "print.a4",
    "sketch.a4.90",
    "",
  )
  expect read("0_0_-120.0.120.0_6.2.{frame}") is none
}

test "a link names its units only if they're inches, and a title is never taken for them" {
  (frame, view, units) = each(
    ("print.a4.160", View.print, Units.millimeters),
    ("print.a4.160.inches", View.print, Units.inches),
    ("blueprint.a4.160.inches", View.blueprint, Units.inches),
  )
  address = "0_0_-120.0.120.0_6.2.{frame}_{each("inches", ".inches", "Jo")}"
  (courtship, title, framed) = read(address) else panic("a good link")
  expect Framing.checked(view, :a4, 160, units) == framed
  expect write(courtship, title, framed) == address
}

test "a link with unknown units is refused" {
  frame = each("print.a4.160.feet", "print.a4.160.", "print.a4.160.inches.inches", "inches")
  expect read("0_0_-120.0.120.0_6.2.{frame}") is none
}

test "a link reads back as it was written" (
  taps: [(Bool, u8)],
  places: Places,
  dance: Dance,
  title: Text,
  framed: Framing,
) {
  var courtship = Courtship { ..courtship_of([], []), places, dance }
  for (is_call, step) in taps {
    _ = courtship.rhythm(if is_call { :call } else { :answer }).add(Int(step) * 19)
  }

  expect read(write(courtship, title, framed)) == some((courtship, title, framed))
}
