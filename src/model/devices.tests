// What a carrier does offline: each edit changes their own sheet, and writes down a change to send.
import ../lanes { Side }
import ../scenes
import ../syncs { Receipt }
import ./sheets { Item, Pick, Sheet, Sort, as_walked, place_past }

pub type Carrier = ana | bia | caio

// A closing or a reopening, with the versions that its carrier had seen.
pub data Sign {
  lane: Int,
  ends: List<Int>,
  is_closed: Bool,
  seen: List<Int>,
  version: Int = 0,
  change: Int = 0,
}

// A carrier's last download, their copy of it as they've edited it, and what's still to be sent.
pub data Device {
  download: Sheet,
  sheet: Sheet,
  earlier_syncs: List<Int> = [],
  changes: List<Text> = [],
  signs: List<Sign> = [],
}

pub fn Device.add(edit self, wanted: Pick, sort: Sort, side: Side, name: Text) {
  pick = wanted.on(@sheet)
  var items = as_walked(@sheet.lanes[pick.lane], pick.heading)
  at = pick.near % (items.size - 1)
  place = place_past(@sheet, pick, at)
  @changes.push(match sort {
    :door => scenes.door(side.name, place)
    :landmark => scenes.landmark(name, side.name, place)
    :junction => scenes.split(name, place)
  })

  is_left = sort is not :junction and side is :left
  items.insert(at + 1, Item { id: -@changes.size, sort, is_left, name })
  @sheet.lanes[pick.lane] = as_walked(items, pick.heading)
}

pub fn Device.rename(edit self, pick: Pick, name: Text) {
  marks = @sheet.lanes[pick.on(@sheet).lane].filter(item => item.sort is not :door)
  mark = marks[pick.near % marks.size]
  @changes.push(scenes.rename(mark.name, name))
  for edit items in @sheet.lanes {
    for edit item in items {
      if item.id == mark.id { item.name = name }
    }
  }
}

pub fn Device.set_closed(edit self, wanted: Pick, is_closed: Bool) {
  pick = wanted.on(@sheet)
  junctions =
    as_walked(@sheet.lanes[pick.lane], pick.heading).filter(item => item.sort is :junction)
  at = pick.near % (junctions.size - 1)
  passages = if pick.far % 4 == 3 { 1 + pick.far / 4 % (junctions.size - 1 - at) } else { 1 }
  (from, to, lane) = (junctions[at], junctions[at + passages], "lane {pick.lane}")
  @changes.push(
    if is_closed {
      scenes.close(lane, from.name, to.name)
    } else {
      scenes.reopen(lane, from.name, to.name)
    }
  )
  seen = List.filled_by(@download.version + 1, version => version) + @earlier_syncs
  @signs.push(Sign {
    lane: pick.lane,
    ends: [from.id, to.id],
    is_closed,
    seen,
    change: @changes.size - 1,
  })
}

// Gives the new items their real ids, and goes on from the same download.
pub fn Device.take_receipt(edit self, receipt: Receipt) {
  for edit items in @sheet.lanes {
    for edit item in items { item.id = real_id(item.id, receipt) }
  }

  @earlier_syncs.push(receipt.version)
  @changes.clear()
  @signs.clear()
}

pub fn real_id(id: Int, receipt: Receipt) -> Int {
  if id < 0 { receipt.ids[-id - 1] } else { id }
}

// A sync that the service accepted: the device as it was sent, and the map before and after.
pub data Synced { carrier: Carrier, device: Device, receipt: Receipt, before: Sheet, now: Sheet }
