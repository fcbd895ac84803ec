// Landmarks and junctions, which are what doors are counted from.
import ./versions { Merged, View }
import ./wording { Name }

pub data Naming {
  version: Int,
  name: Name,

  // If the name was given to a twin, by a map from before their merge, the version of that merge.
  through_merge: Int? = none,
}

pub fn Naming.is_on(self, view: View) -> Bool {
  view.includes(@version) and not (@through_merge is some(merge) and not view.includes(merge))
}

// A lane that a merge brought to a junction or landmark, and the version of that merge.
pub data Gain { lane: Int, version: Int }

pub const max_lanes = 200

// A junction is a landmark where lanes meet or end. Any other stands on just one lane.
pub data Landmark {
  names: List<Naming>,  // in the order that they were synced
  is_junction: Bool,
  is_entrance: Bool = false,
  lanes: List<Int> = [],
  gained: List<Gain> = [],
  merged: Merged? = none,
}

pub fn Landmark.new(
  name: Name,
  version: Int,
  is_junction: Bool,
  is_entrance: Bool = false,
  take lanes: List<Int> = [],
) -> Landmark {
  Landmark { names: [Naming { version, name }], is_junction, is_entrance, lanes }
}

// The last name to be synced is the current one.
pub fn Landmark.rename(edit self, name: Name, version: Int, through_merge: Int? = none) {
  claim every view: View {
    is_shown = view.includes(version)
      and view.includes(through_merge else version)
      and not @is_merged_on(view)

    @name_on(view) == if is_shown { some(name) } else { (old self).name_on(view) }
  }

  @names.push(Naming { version, name, through_merge })
}

// Returns the lanes that it may be on, on that map.
pub fn Landmark.lanes_on(self, view: View) -> List<Int> {
  claim every id: Int { result.has(id) == @may_be_on(id, view) }

  var ids = copy @lanes
  for gain in @gained {
    if view.includes(gain.version) { ids.push(gain.lane) }
  }

  ids
}

pub spec fn Landmark.may_be_on(self, lane: Int, view: View) -> Bool {
  @lanes.has(lane) or gained_on(@gained, view).has(lane)
}

pub spec fn gained_on(gains: [Gain], view: View) -> [Int] {
  gains.filter_map(gain => if view.includes(gain.version) { gain.lane } else { none })
}

// Puts it on more lanes from that version on.
pub fn Landmark.gain(edit self, lanes: [Int], version: Int) {
  claim identical(
    @gained.filter(gain => gain.version <= version - 1),
    (old @gained).filter(gain => gain.version <= version - 1),
  )

  for lane in lanes { @gained.push(Gain { lane, version }) }
}

// Takes it off the map from that version on.
pub fn Landmark.merge(edit self, merged: Merged) {
  require @merged is none

  @merged = merged
}

pub fn Landmark.is_merged_on(self, view: View) -> Bool {
  @merged is some(merged) and view.includes(merged.version)
}

// Returns what it's called on that map, or none if it isn't there yet, or any longer.
pub fn Landmark.name_on(self, view: View) -> Name? {
  if @is_merged_on(view) { return none }
  @names.last_where(naming => naming.is_on(view))?.name
}
