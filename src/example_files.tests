// Small exports that the tests of several modules open, and the warnings that they get.
import zone
import ./fixtures { march_1, second }

// A file's name and its text.
pub type File = (Text, Text)

// The text of a whole file of one series, with samples a minute apart from the start of March.
pub fn by_minute(name: Str, values: Str) -> Text {
  var text = "time,{name}\n"
  for i, value in values.words().list() {
    text.add("{zone.format("%FT%TZ", second(march_1 + 60 * i))},{value}\n")
  }

  text
}

pub fn whole_csv() -> Text { by_minute("jobs_total", "1000000 1000060 1000120") }

// That file, less its last digit and its last line end.
pub fn cut_csv() -> Text { whole_csv().trim_suffix("0\n") }

pub fn cut_file(name: Str = "cut.csv") -> File { (name, cut_csv()) }

pub const cut_warning = "cut.csv: the file may be cut short, since its last row has no line end"

// The rows of a counter that counts 1 a second through the autumn clock change. The times before
// the change end in `summer`, and the rest in `winter`.
pub fn autumn_rows(summer: Str = "", winter: Str = "") -> List<Text> {
  [
    "2026-10-25 02:10{summer},1000\n",
    "2026-10-25 02:30{summer},2200\n",
    "2026-10-25 02:50{summer},3400\n",
    "2026-10-25 02:11{winter},4660\n",
    "2026-10-25 02:31{winter},5860\n",
    "2026-10-25 02:51{winter},7060\n",
  ]
}

pub fn autumn_file(rows: [Text] = autumn_rows(), header: Str = "time,jobs_total") -> File {
  ("clock.csv", "{header}\n{rows.join("")}")
}

pub fn clock_warning(line: Int) -> Text {
  "clock.csv: line {line}: the clock may have gone back. Times with offsets would settle it"
}
