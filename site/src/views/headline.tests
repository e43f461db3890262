import test_tabs { css, open_tab }
import ../helpers { open_deep_farm, open_small_farm, text_of }

with test_tabs

table headline(hours: Str) -> Str {
  ".ww."  => "The fish were crowded for 2 hours, in one squeeze."
  "ww."   => "The fish were crowded for at least 2 hours, in one squeeze."
  "ww?w." => "The fish were crowded for at least 3 hours, and for at least 2 hours without a break."
  ".."    => "The fish had room in every hour."
  "..?"   => "No hour is known to be crowded, but 1 hour can't be judged."
  else    => "The sensors leave too much unknown to judge any hour."
}

test "the headline says no more than is known" {
  hours = each(".ww.", "ww.", "ww?w.", "..", "..?", "?")
  expect text_of(open_small_farm(hours), ".headline h2") == headline(hours)
}

test "a longest squeeze that meets an end of the readings is at least that long" {
  var text = "time,depth,temp,o2\n"
  for hour, heat in [20, 20, 12, 20, 12] {
    for depth in [1, 10, 20] { text.add("2026-07-01 0{hour}:00,{depth},{heat},90\n") }
  }

  expect text_of(open_deep_farm(text), ".headline h2")
    == "The fish were crowded for 3 hours, and for at least 2 hours without a break."
}

test "the sample's longest squeeze is known in full, though a shorter one isn't" {
  expect text_of(open_tab("/"), ".headline h2")
    == "The fish were crowded for at least 803 hours, and for 15 days 16 hours without a break."
}

test "the headline gives the longest squeeze in the table's words, whatever is on each side of it" {
  set_time_limit(2m)

  (before, after) = (each("", ".", "?", ".w.", "w?."), each("", ".", "?", ".w"))
  tab = open_small_farm("{before}www{after}")
  length = tab.texts(css(".length"))[0]
  ending = if tab.count(css(".length")) == 1 { ", in one squeeze." } else { " without a break." }
  expect text_of(tab, ".headline h2").ends_with("for {length}{ending}")
}
