import test_tabs { css, wait }
import ./helpers {
  ada, axis_reading, ben, cleo, line_up_slider, numbers, open_with, progress_slider, window_range,
}

with test_tabs

test "lined up, the trains start together and the shared years glow at each one's own age" {
  tab = open_with([ada, ben, cleo])
  tab.type(progress_slider, "40")
  tab.click("Line up by age")
  wait(2s)
  expect window_range(tab, 0, ".unlit") == (0, 80)
  expect window_range(tab, 2, ".unlit") == (0, 35)
  expect window_range(tab, 0, ".tone-0") == (65, 80)
  expect window_range(tab, 1, ".tone-0") == (5, 20)
  expect axis_reading(tab, numbers(tab, "#parcel", "transform")[0]) == 12

  tab.click("By year")
  wait(2s)
  expect window_range(tab, 1, ".tone-0") == (1915, 1930)
  expect tab.count(css(".tag")) == 0
}

test "everyone who reached an age is tagged with the year when they did" {
  tab = open_with([ada, ben, cleo])
  tab.type(line_up_slider, "100")
  tab.type("Age to compare", "35")
  expect tab.texts(css(".tag text")) == ["1885", "1945", "2020"]
  tab.type("Age to compare", "36")
  expect tab.texts(css(".tag text")) == ["1886", "1946"]
  expect tab.is_visible("Reached by 2 of 3, in the years on the tags.")
  expect axis_reading(tab, numbers(tab, ".age-line", "x1")[0]) == 36
}

test "a glide gives way to the slider, or to a glide the other way" {
  tab = open_with([ada, ben])
  tab.click("Line up by age")
  wait(400ms)
  tab.type(line_up_slider, "80")
  wait(2s)
  expect tab.value(line_up_slider) == "80"
  tab.click("Line up by age")
  wait(400ms)
  tab.click("By year")
  wait(2s)
  expect tab.value(line_up_slider) == "0"
}
