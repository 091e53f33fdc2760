// Reads plots back from a screen's text, as a person would: a dot's height comes from the labels
// beside it. It checks them against a plain series, and calls none of the program's code.
import ./plain { PlainSeries }

// `title` is all of the text above the plot. `cells` has the rows of the plot from the bottom up,
// and a label is a row and its value.
pub data Panel {
  title: Text,
  labels: List<(Int, F64)>,
  cells: List<List<Char>>,
  baseline: List<Char>,
}

pub fn panels(screen: Str, width: Size) -> List<Panel> {
  lines = screen.lines()
  grid = lines.map(line => line.char_list() + List.filled(width - line.char_count(), Char(' ')))
  var found = List<Panel>(), top = 2
  for bottom, baseline in grid {
    axis = baseline.find('└') else continue
    var labels = List<(Int, F64)>(), cells = List<List<Char>>(), row = bottom - 1
    while grid[row][axis] is '│' | '┤' {
      if grid[row][axis] == '┤' {
        labels.push((cells.size, label_value(lines[row][..axis].trim())))
      }

      cells.push(copy grid[row][axis + 1..])
      row -= 1
    }

    title = lines[top..row + 1].join(" ")
    found.push(Panel { title, labels, cells, baseline: baseline[axis + 1..] })
    top = bottom + 1
  }

  found
}

pub fn label_value(text: Str) -> F64 {
  text.replace("k", "e3").replace("M", "e6").replace("G", "e9").replace("T", "e12").to_float()
    else panic("{text} isn't a number")
}

// Returns the number after a word such as "peak", or none if it's a dash.
pub fn reading(line: Str, word: Str) -> F64? {
  words = line.words().list()
  shown = words[(words.find(word) else panic("{word} isn't in {line}")) + 1]
  if shown == "–" { none } else { label_value(shown.trim_suffix("/s").replace(",", "")) }
}

// Braille numbers a cell's dots 1, 2, 3 and 7 down its left side, and 4, 5, 6 and 8 down its right.
fn Panel.has_dot(self, x: Size, y: Size) -> Bool {
  cell = @cells[y / 4][x / 2]
  number = [[1, 2, 3, 7], [4, 5, 6, 8]][x % 2][3 - y % 4]
  cell is '\u{2800}'..='⣿' and ((Int(cell) >> (number - 1)) & 1) == 1
}

// Returns the rows of dots that the line has in a column, counted from the bottom.
pub fn Panel.dots_in(self, x: Size) -> List<Int> {
  List.filled_by(4 * @cells.size, y => y).filter(y => @has_dot(x, y))
}

// Returns the lowest and the highest row of dots that a height may be in. They only differ if it's
// on the edge between two, to within a float's rounding.
fn Panel.dot_rows(self, height: F64) -> (Int, Int) {
  [(low_row, low), .., (high_row, high)] = @labels else panic("a plot with a line has two labels")
  per_dot = (high - low) / F64(4 * (high_row - low_row))
  y = F64(4 * low_row + 2) + (height - low) / per_dot
  rounding = 1e-9 + height.abs() / per_dot * 1e-14
  ((y - rounding).floor().to_int_clamped(-1, 999), (y + rounding).floor().to_int_clamped(-1, 999))
}

fn Panel.drawn_rows(self, height: F64, is_fixed: Bool) -> (Int, Int) {
  (low, high) = @dot_rows(height)
  top = 4 * @cells.size - 1
  if is_fixed { (low.clamp(0, top), high.clamp(0, top)) } else { (low, high) }
}

// The first and the last microsecond of one of `count` equal parts of the time on the screen.
fn part_of(start: Moment, end: Moment, part: Size, count: Size) -> (Moment, Moment) {
  length = i128((end - start).micros()) + 1
  [first, next] =
    [part, part + 1].map(n => Int((length * n + count - 1) / count)) else panic("there are two")
  (start + 1us * first, start + 1us * (next - 1))
}

// The lowest and the highest height of each line and each sample between two moments.
fn pieces(one: PlainSeries, from: Moment, to: Moment) -> List<(F64, F64)> {
  var found = List<(F64, F64)>()
  for i, line in one.intervals {
    if line.is_gap or line.end < from or to < line.start { continue }
    (a, b) = (line.height_at(from), line.height_at(to))
    found.push((min(a, b), max(a, b)))

    // At a sample, a counter steps straight up or down to its next rate.
    if line.end <= to and one.intervals.get(i + 1) is some(next) and not next.is_gap {
      found.push((min(b, next.first), max(b, next.first)))
    }
  }

  for sample in one.samples {
    if one.kind is :gauge and from <= sample.at <= to { found.push((sample.value, sample.value)) }
  }

  found
}

// Returns what's wrong with the dots, if the screen shows the time from `start` to `end`. There has
// to be one wherever the line goes, and none anywhere else. Only on a fixed scale may the line go
// off the plot, and there it has to be on the edge.
pub fn Panel.wrong_dots(
  self,
  one: PlainSeries,
  start: Moment,
  end: Moment,
  is_fixed: Bool,
) -> List<Text> {
  width = 2 * @baseline.size
  var wrong = List<Text>()
  for x in 0..width {
    (from, to) = part_of(start, end, x, width)
    dots = @dots_in(x)
    spans = pieces(one, from, to)
      .map(((low, high)) => (@drawn_rows(low, is_fixed), @drawn_rows(high, is_fixed)))
    for (low, high) in spans {
      has_ends = [low, high].all(rows => dots.any(y => rows.0 <= y <= rows.1))
      if not has_ends or dots.count(y => low.1 <= y <= high.0) <= high.0 - low.1 {
        wrong.push("column {x} lacks a dot in rows {low.0} to {high.1}")
      }
    }

    for y in dots {
      if not spans.any(((low, high)) => low.0 <= y <= high.1) {
        wrong.push("column {x} has a stray dot in row {y}")
      }
    }
  }

  wrong
}

// Returns the cells of the baseline that are wrong about whether the line goes off the plot. One
// that tells of a gap or a reset has no room to say.
pub fn Panel.wrong_overflow_marks(self, one: PlainSeries, start: Moment, end: Moment) -> List<Int> {
  height = 4 * @cells.size
  List.filled_by(@baseline.size, x => x).filter(x => {
    mark = @baseline[x]
    if mark is '░' | '↺' | '↯' { return false }
    (from, to) = part_of(start, end, x, @baseline.size)
    ends = pieces(one, from, to).flat_map(((low, high)) => [@dot_rows(low), @dot_rows(high)])
    is_top_right = if mark is '▲' | '◆' {
      ends.any(rows => rows.1 >= height)
    } else {
      ends.all(rows => rows.0 < height)
    }

    is_bottom_right = if mark is '▼' | '◆' {
      ends.any(rows => rows.0 < 0)
    } else {
      ends.all(rows => rows.1 >= 0)
    }

    not (is_top_right and is_bottom_right)
  })
}

// The cells of a baseline that tell of missing data, and those that tell of a reset.
pub data Marks { gaps: List<Int>, resets: List<Int> }

pub fn Panel.marks(self) -> Marks {
  cells = List.filled_by(@baseline.size, x => x)
  Marks {
    gaps: cells.filter(x => @baseline[x] is '░' | '↯'),
    resets: cells.filter(x => @baseline[x] is '↺' | '↯'),
  }
}

// Every gap and every reset has to be told of, whatever else is in its cell.
pub fn expected_marks(one: PlainSeries, start: Moment, end: Moment, width: Size) -> Marks {
  lead = one.intervals.first()?.usual_spacing else 0s
  trail = one.intervals.last()?.usual_spacing else 0s
  var marks = Marks { gaps: [], resets: [] }
  for x in 0..width {
    (from, to) = part_of(start, end, x, width)
    has_reset = one.intervals.any(reset => reset.is_reset and from <= reset.end <= to)
    lacks_data = one.intervals.any(gap => gap.is_gap and gap.start < to and from < gap.end)
      or one.samples.all(sample => from < sample.at - lead)
      or one.samples.all(sample => to > sample.at + trail)
    if lacks_data { marks.gaps.push(x) }
    if has_reset { marks.resets.push(x) }
  }

  marks
}

// Whether the only labels are these two, on the bottom row and the top row.
pub fn Panel.runs_between(self, low: F64, high: F64) -> Bool {
  @labels == [(0, low), (@cells.size - 1, high)]
}
