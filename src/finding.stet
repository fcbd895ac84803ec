// Works out what a carrier's words refer to, on the map that they had. It never guesses: words that
// fit two things are refused.
import ./refusals { Refusal }
import ./state { State }
import ./versions { View }
import ./wording { Label, name_key }

// Returns the view of someone who downloaded this version.
pub fn view_of(state: State, version: Int) -> View {
  if not 0 <= version <= state.version { fail Refusal.unknown_version }
  View { version }
}

fn only<T: Copy>(candidates: [T], if_none: Refusal) -> T {
  if candidates.size > 1 { fail Refusal.ambiguous }
  candidates.first() else fail if_none
}

fn fits(label: Label, id: Int, name: Str) -> Bool {
  if label.id is some(wanted) { id == wanted } else { name_key(name) == name_key(label.name) }
}

// Returns the ids of the landmarks and junctions that the label fits.
fn landmarks_called(state: State, view: View, label: Label) -> List<Int> {
  ids: List<Int> = if label.id is some(id) {
    [id]
  } else {
    state.landmarks.all_with_key(it => it.name, name_key(label.name)).keys()
  }

  ids.filter(id => state.landmarks.get(id)?.name_on(view) is some(name) and fits(label, id, name))
}

pub fn junction(state: State, view: View, label: Label) -> Int {
  ids = landmarks_called(state, view, label).filter(id => state.landmark(id).is_junction)
  only(ids, if_none: :unknown_landmark)
}
