// Opens all of the files that the user gave, or none of them.
import ./bad_export { BadExport }
import ./export
import ./join { Clash, Part }
import ./kinds { Kinds }
import ./series { Series }
import ./times

// If `is_apart`, each file's series stay separate, and are named with the file.
pub data Choices { kinds: Kinds = Kinds {}, is_apart: Bool = false }

// At least one of the series has a sample. The warnings are in the order of the files.
pub data Opened { series: List<Series>, warnings: List<Text> }

// The files' names are as they were typed. `text_of` reads the file at a position, so only one
// file's text is held at a time.
pub fn open<E>(names: [Text], choices: Choices, text_of: fn(Size) -> Text fails E) -> Opened {
  var parts = List<Part>()
  var warnings = Set<Text>()  // A file that's given twice is warned of once.
  for i, file in names {
    text = text_of(i)
    found = export.read(text, choices.kinds) catch e {
      fail if names.size > 1 { BadExport { message: "{file}: {e.message}" } } else { e }
    }

    for warning in found.warnings { warnings.add("{file}: {warning.message()}") }
    for series in take found.series { parts.push(Part { file, series }) }
  }

  if choices.kinds.unused(parts.map(part => part.series.name)) is some(name) {
    fail BadExport { message: "no series is named \"{name}\"" }
  }

  if parts.all(part => part.series.samples.is_empty()) {
    subject = if names.size > 1 { "the files have" } else { "the file has" }
    fail BadExport { message: "{subject} no measurements" }
  }

  series = if choices.is_apart {
    join.apart(parts)
  } else {
    join.by_name(parts) catch clash { fail BadExport { message: explain(clash) } }
  }

  Opened { series, warnings: warnings.keys() }
}

fn explain(clash: Clash) -> Text {
  (first, second) = clash.files
  reason = match clash.reason {
    :two_values(at) =>
      "{clash.series} has different values in {first} and {second} at {times.in_full(at)}"
    :interleaved => "{clash.series} overlaps in {first} and {second}, but never at the same time"
  }

  "{reason}. If they're from two machines, add --apart"
}
