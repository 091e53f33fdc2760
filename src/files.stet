// Opens all of the files that the user gave, or none of them.
import ./export { BadExport }
import ./join { Clash, Part }
import ./kinds { Kinds }
import ./series { Series }
import ./times

// If `is_apart`, each file's series stay separate, and are named with the file.
pub data Choices { kinds: Kinds = Kinds {}, is_apart: Bool = false }

// Returns the series to stack, at least one of which has a sample. The files' names are as they
// were typed. `text_of` reads the file at a position, so only one file's text is held at a time.
pub fn open<E>(names: [Text], choices: Choices, text_of: fn(Size) -> Text fails E) -> List<Series> {
  var parts = List<Part>()
  for i, file in names {
    text = text_of(i)
    found = export.read(text, choices.kinds) catch e {
      fail if names.size > 1 { BadExport { message: "{file}: {e.message}" } } else { e }
    }

    for series in take found { parts.push(Part { file, series }) }
  }

  if choices.kinds.unused(parts.map(part => part.series.name)) is some(name) {
    fail BadExport { message: "no series is named \"{name}\"" }
  }

  if parts.all(part => part.series.samples.is_empty()) {
    subject = if names.size > 1 { "the files have" } else { "the file has" }
    fail BadExport { message: "{subject} no measurements" }
  }

  if choices.is_apart { return join.apart(parts) }
  join.by_name(parts) catch clash { fail BadExport { message: explain(clash) } }
}

fn explain(clash: Clash) -> Text {
  (first, second) = clash.files
  reason = match clash.reason {
    :two_values(at) =>
      "{clash.series} has different values in {first} and {second} at {times.in_full(at)}"
    :interleaved => "{clash.series} overlaps in {first} and {second}, but never at the same time"
  }

  "{reason}. If they're from two machines, add --apart"
}
