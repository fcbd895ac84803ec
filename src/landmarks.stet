// Landmarks and junctions, which are what doors are counted from.
import ./versions { View }
import ./wording { Name }

pub data Naming { version: Int, name: Name }

// A junction is a landmark where lanes meet or end. Any other stands on just one lane.
pub data Landmark {
  names: List<Naming>,  // in the order that they were synced
  is_junction: Bool,
  is_entrance: Bool = false,
  lanes: List<Int> = [],
}

pub fn Landmark.new(name: Name, version: Int, is_junction: Bool) -> Landmark {
  Landmark { names: [Naming { version, name }], is_junction }
}

// The last name to be synced is the current one.
pub fn Landmark.rename(edit self, name: Name, version: Int) {
  claim every view: View {
    @name_on(view) == if view.includes(version) { some(name) } else { (old self).name_on(view) }
  }

  @names.push(Naming { version, name })
}

// Returns what it's called on that map, or none if it isn't there yet.
pub fn Landmark.name_on(self, view: View) -> Name? {
  @names.last_where(naming => view.includes(naming.version))?.name
}
