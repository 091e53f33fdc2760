// Reads an export: a CSV file whose first column has times, in the wide layout or the long one.
import ./kinds { Kinds }
import ./long
import ./series { Series }
import ./sheet { Sheet }
import ./warnings { Warning }
import ./wide

// Each series that a file names, even one with no samples, and any reasons to doubt them.
pub data Export { series: List<Series>, warnings: List<Warning> }

pub fn read(text: Str, kinds: Kinds = Kinds {}) -> Export {
  var sheet = Sheet.new(text)
  drafts = match long.Layout.of(sheet.headings) {
    some(layout) => long.read(edit sheet, layout)
    none => wide.read(edit sheet)
  }

  doubts = warnings.about(sheet, drafts.map((_, draft) => draft.watch))
  var all = List<Series>()
  for name, draft in take drafts { all.push(draft.into_series(name, kinds.of(name))) }
  Export { series: all, warnings: doubts }
}
