test "the spec's description is understood" {
  expect Description.read("the third door on the left above the bakery") == Description {
    count: Count { nth: 3, side: :left },
    start: Start { heading: :up, landmark: Label { name: "the bakery" } },
  }
}

test "case and spacing don't matter, and a lane and ids can be given" {
  expect Description.read(" 22ND  Door on the RIGHT below Bar do Zé #7 ,#12") == Description {
    count: Count { nth: 22, side: :right },
    start: Start {
      heading: :down,
      landmark: Label { name: "Bar do Zé", id: 7 },
      lane: Label { name: "", id: 12 },
    },
  }
}

test "a place is next to a landmark or past a door" {
  start = Start { heading: :down, landmark: Label { name: "the bakery" } }
  expect Place.read("just below the bakery") == Place { past: none, start }
  expect Place.read("just past the second door on the left below the bakery")
    == Place { past: Count { nth: 2, side: :left }, start }

  expect Place.read(each("", "just", "just past", "below the bakery", "just past the bakery"))
    is none
}

test "what isn't a description is refused" {
  text = each(
    "",
    "the",
    "third",
    "third door on the",
    "third door on the left",
    "third door on the left above",
    "third door on the left near the bakery",
    "third door on the top above the bakery",
    "0th door on the left above the bakery",
    "-1st door on the left above the bakery",
    "2st door on the left above the bakery",
    "3é door on the left above the bakery",
    "99999999999999999999th door on the left above the bakery",
    "third door on the left above the bakery #x",
    "third door on the left above the bakery,",
    "third door on the left above the bakery, Beco do Sol, Rio",
  )

  expect Description.read(text) is none
}

test "large ordinals are written in digits" {
  written = [20, 21, 22, 23, 24, 111, 112].map(nth => count_text(Count { nth, side: :left }))
  expect written.map(text => Text(text.cut(' ').0))
    == ["twentieth", "21st", "22nd", "23rd", "24th", "111th", "112th"]
}

test "names match whatever their case, spacing or leading article" {
  expect name_key(" The  PADARIA São José ") == name_key("padaria são josé")
  expect name_key("theater") != name_key("ater")
  expect not is_name(each("", "  ", "a, b", "house #4", "a\nb", "x".repeat(121)))
}

test "every description reads back as it was written" (
  count: Count,
  heading: Heading,
  landmark: Name,
  lane: Name,
  id: u32?,
) {
  label = Label { name: landmark, id: id.map(number => Int(number)) }
  start = Start { heading, landmark: label, lane: Label { name: lane } }
  read_back = Description.read("{Description { count, start }}") else panic("it wasn't read")
  expect read_back.count == count and read_back.start.heading == heading
  expect name_key(read_back.start.landmark.name) == name_key(landmark)
  expect read_back.start.landmark.id == label.id
  expect name_key(read_back.start.lane?.name else "") == name_key(lane)
}

test "any text is either refused, or read as a place that can be written again" (text: Text) {
  if Place.read("just {each("", "above ", "past the ")}{text}") is some(place) {
    expect Place.read("{place}") == place
  }
}
