fn memory(text: Str) -> Memory { parse_memory(text) else panic("not a memory: {text}") }

fn body_of(memories: [Str]) -> Body { Body.new(memories.map(text => memory(text))) }

fn on(hand: Size, touch: Str) -> Contact { Contact { hand, touch: memory(touch)[0] } }

// Returns the hand that's alive after the first hand, which has felt B1 and F2, feels I3.
fn owner_among(others: [Str]) -> Size {
  var body = body_of(["B1 F2"] + others)
  body.feel([on(0, "I3")])
  body.living
}

test owner_among {
  ["B1 F2 I3"]             => 1
  ["B1 F2 I4", "B1 F2 I3"] => 2
  ["B2 F2 I3"]             => 0  // another finger
  ["B1 B2 I3"]             => 0  // another kind
  ["F2 B1 I3"]             => 0  // another order
  ["F2 I3"]                => 0
  ["B1 F2 I3", "B1 F2 I3"] => 0
  []                       => 0
}

test "hands that agree on fewer than three touches don't match" {
  var body = body_of(["", ""])
  for touch in ["B1", "B2"] {
    body.feel([on(0, touch), on(1, touch)])
    expect body.living == 0
  }

  body.feel([on(0, "B3"), on(1, "B3")])
  expect body.living == 1
}

test "a fourth touch pushes out the oldest" {
  var body = body_of(["B1 F2 I3"])
  body.feel([on(0, "B4")])
  expect body.memories == [memory("F2 I3 B4")]
}

test "the old hand forgets, so ownership doesn't bounce back" {
  var body = body_of(["B1 F2 I3", "B1 F2"])
  body.feel([on(1, "I3")])
  body.feel([])
  expect body.is_alive(1) and not body.is_alive(0)
  expect body.memories == [memory(""), memory("B1 F2 I3")]
}

test "two hands that match in the same instant tie, until one of them is spoiled" {
  var body = body_of(["B1 B2 B3", "B1 B2", "B1 B2"])
  body.feel([on(1, "B3"), on(2, "B3")])
  expect body.living == 0 and body.matching_hands() == [1, 2]
  body.feel([on(1, "F5")])
  expect body.living == 2
}

expect parse_memory(each("B0", "B6", "X1", "B", "B1 B1 B1 B1")) is none
expect memory("B1 F5 I3").map(touch => touch.code()).join(" ") == "B1 F5 I3"
