// A wide file has a column for each series.
import ./draft { Draft, Drafts }
import ./sheet { Sheet, parse_value }

pub fn read(edit sheet: Sheet) -> Drafts {
  sheet.check_headings(first: 1)
  names = copy sheet.headings[1..]
  var columns = List.filled(names.size, Draft.new())
  sheet.each_row((time, line, row) => {
    for i, name in names {
      if parse_value(name, row[i + 1].trim()) is some(value) { columns[i].add(time, line, value) }
    }
  })

  var drafts = Map<Text, Draft>()
  for i, draft in take columns { drafts[names[i]] = draft }
  drafts
}
