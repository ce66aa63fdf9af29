import test_tabs { BrowserTab, css, open_blank_tab, open_tab, wait }
import ./helpers {
  ada, ben, choose, cleo, commentary, marked, numbers, open_family, open_with, parcel_year,
  progress_slider,
}

with test_tabs

fn is_on_track(tab: BrowserTab, track: Int) -> Bool {
  numbers(tab, "#parcel", "transform")[1] == numbers(tab, "[data-track='{track}']", "transform")[1]
}

test "the parcel sets out by itself, never goes back in time, and reaches the child" {
  tab = open_with([cleo, ben, ada])
  tab.set_frame_rate(5)
  expect parcel_year(tab) == 1855 and is_on_track(tab, 0)
  for _ in 0..20 {
    before = parcel_year(tab)
    wait(400ms)
    expect parcel_year(tab) >= before
  }

  expect commentary(tab) == "1994: The story reaches Cleo, aged 9."
  expect parcel_year(tab) == 1994 and is_on_track(tab, 2)
  tab.click("Send again")
  expect commentary(tab) == "1855: Ada, 5, carries the story."
}

test "dragging the parcel's slider pauses it there" {
  tab = open_with([ada, ben, cleo])
  tab.type(progress_slider, "30")
  wait(1s)
  expect commentary(tab) == "1922: Ada, 72, tells Ben, 12." and parcel_year(tab) == 1922
  tab.type(progress_slider, "50")
  expect commentary(tab) == "1958: Ben, 48, carries the story."
  expect parcel_year(tab) == 1958 and is_on_track(tab, 1)
  tab.click("Carry on")
  wait(300ms)
  tab.click("Pause")
  paused_in = parcel_year(tab)
  wait(1s)
  expect 1958 < paused_in and parcel_year(tab) == paused_in
}

test "a shorter chain that's chosen partway starts the parcel over" {
  tab = open_with([ada, ben, cleo])
  tab.type(progress_slider, "75")
  choose(tab, "From the ancestor", ben)
  expect commentary(tab) == "1915: Ben, 5, carries the story." and tab.is_visible("Pause")
  choose(tab, "To the child", ben)
  expect tab.count(css("#parcel")) == 0 and not tab.is_visible("Pause")
}

test "at a gap, the parcel stays in its keeper's last window" {
  tab = open_with([ada, cleo])
  wait(2s)
  expect commentary(tab) == "1930: The story ends with Ada." and parcel_year(tab) == 1930
}

test "at a missed connection, the parcel waits with the first, in a year that the two share" {
  tab = open_family(marked([ada, ben, cleo], [(cleo, ben)]))
  tab.type(progress_slider, "60")
  expect commentary(tab) == "1994: Ben never met Cleo."
  expect parcel_year(tab) == 1994 and is_on_track(tab, 1)
}

test "for someone who wants less motion, the parcel has already arrived" {
  tab = open_blank_tab()
  tab.set_reduced_motion(true)
  tab.visit("/")
  expect tab.is_visible("Send again") and is_on_track(tab, 9)
}

test "on a phone, the yard scrolls to keep the parcel in view" {
  set_time_limit(120s)
  tab = open_tab("/")
  tab.resize(390, 800)
  tab.type(progress_slider, "110")
  expect 0.0 < tab.bounding_box(css("#parcel")).x < 370.0
  expect not tab.overflows_horizontally(css("html"))
}
