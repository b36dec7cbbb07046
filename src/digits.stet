// Times as text, and in digits that can be read from across a gym.

// Rounds up, so that a countdown reads 0:00 only when the time is really over.
pub fn countdown(ms: Int) -> Text {
  seconds = ms.ceil_div(1000)
  "{seconds / 60}:{(seconds % 60).zero_pad(2)}"
}

const characters = "0123456789:"

const font = [
  "### .#. ### ### #.# ### ### ### ### ### .",
  "#.# ##. ..# ..# #.# #.. #.. ..# #.# #.# #",
  "#.# .#. ### ### ### ### ### ..# ### ### .",
  "#.# .#. #.. ..# ..# ..# #.# ..# #.# ..# #",
  "### ### ### ### ..# ### ### ..# ### ### .",
]

// Draws a countdown in blocks, five rows tall for each step of `scale`.
pub fn enlarge(time: Str, scale: Size) -> List<Text> {
  font.flat_map(font_row => {
    glyphs = font_row.words().list()
    pixels = time.bytes.map(byte => glyphs[characters.find(byte) else panic("not a countdown")])
    row = pixels.join(" ".repeat(scale))
      .replace("#", "██".repeat(scale))
      .replace(".", "  ".repeat(scale))
    List.filled(scale, row)
  })
}

expect [0, 1, 59_001, 600_000].map(ms => countdown(ms)) == ["0:00", "0:01", "1:00", "10:00"]

test "a time is drawn in blocks" {
  expect enlarge("4:07", 1) == [
    "██  ██    ██████ ██████",
    "██  ██ ██ ██  ██     ██",
    "██████    ██  ██     ██",
    "    ██ ██ ██  ██     ██",
    "    ██    ██████     ██",
  ]
  expect enlarge("4:07", 2).size == 10
}
