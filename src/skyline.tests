fn clears(skyline: Str, bearing: sky.Bearing, height: sky.Height) -> Bool {
  Skyline.parse(skyline).is_cleared_by(Position { bearing, height })
}

test "an object has to be above an obstacle or beside it, and touching isn't enough" {
  expect not clears("60-120 35", each(6000, 9000, 12_000), each(100, 3500))
  expect clears("60-120 35", 9000, 3501)
  expect clears("60-120 35", each(5999, 12_001), 100)
}

test "an obstacle can cross north" {
  expect not clears("NW-NE 20", each(31_500, 35_999, 0, 4500), 1000)
  expect clears("NW-NE 20", each(31_499, 4501, 18_000), 1000)
  expect not clears(each("W-N 20", "270-360 20", "N-E 20", "360-90 20"), 0, 1000)
}

test "the horizon hides things even where nothing else does" {
  expect not clears("", 0, each(0, -1, -9000))
  expect clears("", 0, 1)
}

test "where obstacles overlap, the tallest counts, in any order" {
  text = each("all 10, old oaks 60-120 35", "old oaks 60-120 35, all 10")
  expect not clears(text, 9000, 2000)
  expect Skyline.parse(text).obstacle_at(Position { bearing: 9000, height: 500 })?.name
    == "old oaks"
}

test "a skyline prints as it can be read" {
  skyline = Skyline.parse(" All 10°,old  oaks 60-120 35, roof w-N 25,")
  expect "{skyline}" == "all 10, old oaks 60-120 35, roof 270-360 25"
  expect Skyline.read("{skyline}") == skyline
}

test "a mistake names the obstacle that has it" {
  bad = each(
    "35",
    "60 120 35",
    "60-361 5",
    "60-60 5",
    "N-N 5",
    "360-0 5",
    "all 91",
    "all -1",
    "oaks",
  )
  expect Skyline.parse("all 10, {bad}") fails BadObstacle { text: bad }
}

test "a forgotten comma doesn't turn an obstacle into a name" {
  expect Skyline.parse("oaks 60-120 35 roof 200-220 10") fails BadObstacle { .. }
}

test "the form's refusals come in order, whichever obstacle has each" {
  (digit, bearings) = ("lot 3 10-20 5", "oaks NE to SE 60-120 35")
  expect Skyline.parse_typed("{digit}, {bearings}, elms") fails Refusal.bad_obstacle("elms")
  expect Skyline.parse_typed("{digit}, {bearings}") fails Refusal.bearings_in_name("oaks NE to SE")
  expect Skyline.parse_typed(digit) fails Refusal.digit_or_semicolon_in_name("lot 3")
  expect Skyline.parse_typed(each("", " , ")) fails Refusal.empty
  expect Skyline.parse("{digit}, {bearings}").obstacles.size == 2
}

test "whatever is read prints the same way back" (name: Text, from: u16, to: u16, top: u8) {
  skyline = Skyline.read("{name} {from % 361}-{to % 361} {top % 91}") else return
  expect Skyline.read("{skyline}") == skyline
}
