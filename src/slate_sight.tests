// Reads the slate's screen, for the tests that work it from the keyboard.
import ./slate_panel { examples_width }

// What's in view on the slate, with each run of spaces as one.
pub data Sight {
  lines: List<Text>,
  count: Text,
  examples: List<Text>,
  steps: List<Text>,
  message: Text,
}

pub fn squeezed(text: Str) -> Text { text.replace("┃", "").words().list().join(" ") }

pub fn read_slate(screen: Str) -> Sight {
  rows = screen.lines().filter_map(line => line.split_text("│").get(1))
  divider = rows.find_where(row => row.contains("──")) else panic("there's no slate in {screen}")
  results = rows[divider + 1..rows.size - 3].map(row => row.char_list())
  examples = results.map(row => squeezed(row[..examples_width + 1].map(each => "{each}").join("")))
  steps = results.map(row => squeezed(row[examples_width + 1..].map(each => "{each}").join("")))
  Sight {
    lines: rows[..divider].map(row => squeezed(row)).filter(line => line[0].is_digit()),
    count: examples[0],
    examples: examples[1..].filter(row => not row.is_empty()),
    steps: steps.filter(row => not row.is_empty()),
    message: squeezed(rows[rows.size - 3..rows.size - 1].join(" ")),
  }
}

pub fn Sight.misfits(self) -> List<Text> { @examples.filter(row => row.starts_with("✗")) }
