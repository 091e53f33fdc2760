// Which series are counters. A name may be followed by labels, as in requests_total{code="200"}.
import ./series { Kind }

// The names that the user has given for each kind.
pub data Kinds { counters: List<Text> = [], gauges: List<Text> = [] }

// If a counter's name and a gauge's both cover the series, the longer is the one with labels.
pub fn Kinds.of(self, name: Str) -> Kind {
  match (longest_covering(@counters, name), longest_covering(@gauges, name)) {
    (none, none) => if name.cut('{').0.ends_with("_total") { :counter } else { :gauge }
    (some(_), none) => :counter
    (none, some(_)) => :gauge
    (some(counter), some(gauge)) => if counter > gauge { :counter } else { :gauge }
  }
}

// Returns a name that the user gave, if it covers none of these series.
pub fn Kinds.unused(self, names: [Text]) -> Text? {
  for given in @counters + @gauges {
    if not names.any(name => covers(given, name)) { return given }
  }

  none
}

fn longest_covering(all_given: [Text], name: Str) -> Size? {
  all_given.filter(given => covers(given, name)).map(given => given.size).max()
}

fn covers(given: Str, name: Str) -> Bool {
  name.strip_prefix(given) is some(labels) and (labels.is_empty() or labels.starts_with("\{"))
}
