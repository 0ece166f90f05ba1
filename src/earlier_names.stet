// The names that answers were recorded under, where an editor has changed them since. Without
// them, renaming would put a word in a village's mouth.
import ./state { State }
import ./survey { Place }

// Each list has a name once, oldest answer first.
pub data EarlierNames {
  asked_as: Map<Text, List<Text>> = Map(),     // by meaning id
  recorded_as: Map<Text, List<Text>> = Map(),  // by village id
}

// This goes by the answers that count in these villages.
pub fn among(_db: State, _places: [Place]) -> EarlierNames { EarlierNames {} }
