// Runs the standard trial, and returns what it reported.
fn tried(cup: Cup) -> Tally {
  var state = World(cup)
  while state.running is not none { state.tick() }
  expect state.reports.size == 1 and state.reports[0].cup == cup.title
  figures = state.reports[0].figures
  expect figures.drunk + figures.held() + figures.floating == figures.served == 200
  figures
}

test "a loving taper brings nearly all of the drink to the lip, and spills none" {
  set_time_limit(2m)
  figures = tried(each(Cup.teardrop, Cup.nautilus))
  expect figures.drunk >= 170 and figures.floating == 0
}

test "a scallop and a painted straw deliver most of it" {
  set_time_limit(2m)
  expect tried(each(Cup.scallop, Cup.straw)).drunk > 100
}

test "a mug gives no drink, and the bump sets most of it adrift" {
  set_time_limit(2m)
  figures = tried(:mug)
  expect figures.drunk == 0 and figures.floating > 100 and figures.stranded > 0
}

test "a taper that points away from the lip strands the whole drink" {
  set_time_limit(2m)
  expect tried(:trumpet).stranded == 200
}

test "a waxed cone spits the whole drink out" {
  set_time_limit(2m)
  expect tried(:waxed).floating == 200
}
