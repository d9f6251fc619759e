fn shortcut(event: KeyEvent) -> Text? { shortcuts.keys_of(as_latin(event)) }

test "a key of another script makes the same shortcut as the Latin key in its place" (
  shift: Bool,
  ctrl: Bool,
  alt: Bool,
) {
  for (typed, latin, code) in [("а", "f", "KeyF"), ("ξ", "j", "KeyJ"), ("я", "z", "KeyZ")] {
    event = KeyEvent { key: typed, code, shift, ctrl, alt }
    expect shortcut(event) == shortcuts.keys_of(KeyEvent { ..event, key: latin })
  }
}

expect shortcut(KeyEvent { key: "Unidentified", code: "KeyB" }) == "b"
expect shortcut(KeyEvent { key: "Dead", code: "KeyB" }) is none
