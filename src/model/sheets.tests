// A sheet is a real copy of the map, with each lane as a plain list. This words its descriptions.
import ../lanes { Heading }
import ../state { State }

pub type Sort = door | landmark | junction

pub type LaneIndex = Int where 0 <= it < 7

// Picks a place or a passage. The numbers wrap around the choices that there are.
pub data Pick { lane: LaneIndex, heading: Heading, near: u8, far: u8 }

// Returns the pick with its lane wrapped around those that the sheet has.
pub fn Pick.on(self, sheet: Sheet) -> Pick {
  lanes = sheet.lane_indexes()
  Pick { ..self, lane: lanes[@lane % lanes.size] }
}

// An item's id is negative until it's synced.
pub data Item { id: Int, sort: Sort, is_left: Bool = false, name: Text = "" }

// A lane that has joined another is empty.
pub data Sheet { version: Int, lanes: List<List<Item>> }

pub fn Sheet.lane_indexes(self) -> List<Int> {
  List.filled_by(@lanes.size, i => i).filter(i => not @lanes[i].is_empty())
}

pub fn download(state: State) -> Sheet {
  lanes = state.lanes.all().values().map(lane => lane.walk(state.current(), :up).map(thing => {
    match thing.kind {
      :junction => Item { id: thing.id, sort: :junction, name: state.name_of(thing.id) }
      :landmark(side) => Item {
        id: thing.id,
        sort: :landmark,
        is_left: side is :left,
        name: state.name_of(thing.id),
      }
      :door(side) => Item { id: thing.id, sort: :door, is_left: side is :left }
    }
  }))

  Sheet { version: state.version, lanes }
}

pub fn as_walked(items: [Item], heading: Heading) -> List<Item> {
  if heading is :up { return copy items }
  items.reversed()
    .map(item => Item { ..item, is_left: item.sort is not :junction and not item.is_left })
}

// Words for the item at `at`, as "second door on the left above x, lane 0" or "above x, lane 0".
pub fn words_for(sheet: Sheet, pick: Pick, at: Int) -> Text {
  items = as_walked(sheet.lanes[pick.lane], pick.heading)
  marks = List.filled_by(at + 1, i => i).filter(i => items[i].sort is not :door)
  start = if items[at].sort is :door { marks[pick.far % marks.size] } else { at }
  tail =
    "{if pick.heading is :up { "above" } else { "below" }} {items[start].name}, lane {pick.lane}"
  if start == at { return tail }
  nth = items[start..at + 1].count(item => item.sort is :door and item.is_left == items[at].is_left)
  suffix = if nth % 100 / 10 == 1 { "th" } else { ["th", "st", "nd", "rd"].get(nth % 10) else "th" }
  "{nth}{suffix} door on the {if items[at].is_left { "left" } else { "right" }} {tail}"
}

pub fn place_past(sheet: Sheet, pick: Pick, at: Int) -> Text {
  is_door = as_walked(sheet.lanes[pick.lane], pick.heading)[at].sort is :door
  "just {if is_door { "past " } else { "" }}{words_for(sheet, pick, at)}"
}

pub fn index_of(items: [Item], id: Int) -> Int {
  items.find_where(item => item.id == id) else panic("it's lost")
}

pub fn has_id(items: [Item], id: Int) -> Bool { items.any(item => item.id == id) }

pub fn junction_ids(items: [Item]) -> List<Int> {
  items.filter(item => item.sort is :junction).map(item => item.id)
}

pub fn ends_of(items: [Item]) -> List<Int> { [items[0].id, items[items.size - 1].id] }
