import test_tabs { wait }
import ./tabs { develop, hue_at, open_cabin }

with test_tabs

test "the first cup is drawn with its coats, and its drink creeps to the lip" {
  set_time_limit(2m)
  tab = open_cabin()
  develop(tab)
  expect hue_at(tab, 76, 35) == :green and hue_at(tab, 29.6, 30.4) == :orange
  expect hue_at(tab, 95, 45) == :dark

  wait(5s)
  develop(tab)
  expect hue_at(tab, 95, 45) == :blue and hue_at(tab, 40, 45) == :dark
}
