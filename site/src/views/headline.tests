import test_tabs
import ../helpers { open_small_farm, text_of }

with test_tabs

table headline(hours: Str) -> Str {
  ".ww."  => "The fish were crowded for 2 hours, in one squeeze."
  "ww?w." => "The fish were crowded for at least 3 hours, and for 2 hours without a break."
  ".."    => "The fish had room in every hour."
  "..?"   => "No hour is known to be crowded, but 1 hour can't be judged."
  else    => "The sensors leave too much unknown to judge any hour."
}

test "the headline says no more than is known" {
  hours = each(".ww.", "ww?w.", "..", "..?", "?")
  expect text_of(open_small_farm(hours), ".headline h2") == headline(hours)
}
