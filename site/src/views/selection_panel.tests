import test_tabs { role, wait }
import ../helpers { open_small_farm }

with test_tabs

test "the selected hours are downloaded as they were in the net as built" {
  tab = open_small_farm(".w?X.")
  tab.type("Extra depth", "50")
  for key in ["home", "right", "shift+right", "shift+right"] { tab.press_in("Timeline", key) }
  tab.click("Download")
  expect tab.downloads()[0].text().lines() == [
    "time,verdict,comfortable_m3,in_doubt_m3,least_kg_m3,most_kg_m3,fish,mean_kg",
    "2026-07-01T01:00+02:00,crowded,3183,0,31.4,31.4,25000,4.000",
    "2026-07-01T02:00+02:00,undecided,1592,6366,12.6,62.8,25000,4.000",
    "2026-07-01T03:00+02:00,crowded,0,0,,,25000,4.000",
  ]
}

test "the keyboard can find out what the figures after the arrows are" {
  tab = open_small_farm(".w?")
  tab.type("Extra depth", "50")
  tab.focus("Download")
  tab.press("tab")
  wait(1s)
  expect tab.texts(role(:tooltip)) == [
    "The water that is known to be comfortable was enough. The figure after the arrow is for the deeper net.",
  ]
}
