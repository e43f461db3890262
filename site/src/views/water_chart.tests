import test_tabs
import ../helpers { open_small_farm, path_of }

with test_tabs

test "each kind of water is painted at its own hours and depths" {
  tab = open_small_farm(".wwWob?")
  expect path_of(tab, ".water .coat-warm") == "M1 0h2v60h-2zM3 0h1v70h-1zM5 0h1v50h-1z"
  expect path_of(tab, ".water .coat-low") == "M4 20h1v150h-1zM5 60h1v110h-1z"
  expect path_of(tab, ".water .coat-both") == "M5 50h1v10h-1z"

  // Below the last sensor's reach everything is unknown, and so is the dead sensor's water.
  expect path_of(tab, ".water .coat-blank") == "M0 170h6v145h-6zM6 0h1v80h-1zM6 170h1v145h-1z"
  expect path_of(tab, ".water .coat-hatch") == path_of(tab, ".water .coat-blank")
}
