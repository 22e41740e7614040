import ./samples { all_wrong, hilltop, schedule_with }

fn texts(schedule: Schedule, lane: Size, row: Size) -> List<Text> {
  for_slot(schedule, lane, row).map(warning => "{warning}")
}

test "a good slot and a break have no warnings" {
  expect texts(Schedule.of(hilltop()), 0, 0) == []
  expect texts(Schedule.of(hilltop()), 1, 3) == []
}

test "a warning names the obstacle and the minute" {
  expect texts(Schedule.of(hilltop()), 0, 1) == ["NOT APPROVED: it's behind the oaks at 18:40"]
  expect texts(schedule_with("all 10, oaks 60-130 35, library 250-300 20", "all 5"), 0, 5)
    == ["NOT APPROVED: it goes behind the skyline at 20:30"]
}

test "a warning tells setting from not having risen" {
  expect texts(schedule_with("18:15", "19:15"), 0, 5)[0]
    == "NOT APPROVED: it will have set by 21:20"
  expect texts(schedule_with("18:15", "15:15"), 0, 1)[0]
    == "NOT APPROVED: it won't have risen by 15:40"
  expect texts(schedule_with("+12 10 01", "-60"), 0, 5)
    == ["NOT APPROVED: it never rises at this site"]
}

test "only what stays below the horizon all day is said never to rise" {
  // From 40° north, that's anything south of -50°.
  expect texts(schedule_with("+12 10 01", "-49"), 0, 5)
    == ["NOT APPROVED: it will have set by 20:20"]
  expect texts(schedule_with("+12 10 01", "-51"), 0, 5)
    == ["NOT APPROVED: it never rises at this site"]
  expect texts(schedule_with("40.01 N", "40.01 S"), 1, 5)[0]
    == "NOT APPROVED: it never rises at this site"
}

test "a warning gives the minute when an object sets" {
  sample = hilltop()
  open_sky = Skyline.parse("")
  expect how_hidden(sample.objects[4], open_sky, Night.at(sample.site), 162, false)
    == "it sets at 20:57"
}

test "a slot gets each of its warnings" {
  expect texts(schedule_with("20:45", "19:00"), 0, 2)
    == ["CLASH: also showing on 8-inch SCT", "Runs late: the party closes at 19:00"]
  expect texts(Schedule.of(hilltop()), 0, 4)
    == ["No variety: it's the same kind of object as the last one"]
}

test "a slot with everything wrong gets every warning, the most serious first" {
  expect texts(Schedule.of(all_wrong()), 0, 1) == [
    "NOT APPROVED: it's behind the oaks at 16:10",
    "CLASH: also showing on Birch and Cedar and Dob",
    "Too bright: it needs a darker sky",
    "Runs late: the party closes at 16:10",
    "No variety: it's the same kind of object as the last one",
  ]
}

test "when three telescopes show one object, each is told of both the others" {
  var sample = all_wrong()
  sample.remove_telescope(3)
  expect [0, 1, 2].map(lane => texts(Schedule.of(sample), lane, 0)[1]) == [
    "CLASH: also showing on Birch and Cedar",
    "CLASH: also showing on Ash and Cedar",
    "CLASH: also showing on Ash and Birch",
  ]
}
