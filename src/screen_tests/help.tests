// The help, under `?`.
import ./desk { screen_after }

test "? explains the keys and the marks" {
  screen = screen_after("?")
  expect screen.contains("undo, redo") and screen.contains("its path in this slot")
  expect screen.contains("plan the whole night") and screen.contains("Avoids")
  expect screen.contains("pin or unpin") and screen.contains("@                      pinned")
  expect screen_after("?q") == screen_after("")
}
