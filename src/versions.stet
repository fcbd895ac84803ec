// Every edit of the map is stamped with the version that brought it, and nothing is erased. So any
// map that a carrier once had can be seen again, by leaving out the versions that they lacked.

// The map that someone had: the version that they downloaded, and the versions of their own that
// they've synced on top of it.
pub data View { version: Int, own: List<Int> = [] }

pub fn View.includes(self, version: Int) -> Bool { version <= @version or @own.has(version) }

// Whether this view has all that the other has.
pub fn View.covers(self, other: View) -> Bool {
  claim every version: Int {
    if result and other.includes(version) { @includes(version) }
  }

  claim if other.version <= @version and other.own.all(own => @includes(own)) { result }

  other.version <= @version and other.own.all(version => @includes(version))
}

pub type EarlierSyncs = List<Int> where it.size <= 100, "must have at most 100 versions"

// Says which version brought an edit, who made it, and which version they had downloaded.
pub data Stamp {
  version: Int,
  member: Text,
  based_on: Int,
  is_move: Bool = false,  // if so, the member needn't be the carrier who found the door
}

// Says that a junction or landmark became one with an older one, and in which version.
pub data Merged { into: Int, version: Int }
