test "D is let go, even if a Mac's Option key has gone down meanwhile" {
  pressed = KeyEvent { key: "d", code: "KeyD" }
  expect source_of(KeyEvent { key: "∂", code: "KeyD", alt: true }) == source_of(pressed)
}
