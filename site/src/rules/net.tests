import math { pi }

fn cubic_metres(net: Net) -> Int { (Pen(net).litres() + 500) / 1000 }

test "a cylinder, a cone and both together hold what geometry says" {
  // A ring of 160 m has an area of 2,037.18 m².
  expect cubic_metres(Net { ring: 160, wall: 100, taper: 0, bottom_ring: 0 }) == 20_372
  expect cubic_metres(Net { ring: 160, wall: 0, taper: 300, bottom_ring: 0 }) == 20_372

  // A taper to half the width holds 7/12 of a cylinder.
  expect cubic_metres(Net { ring: 160, wall: 100, taper: 120, bottom_ring: 80 }) == 34_632
}

test "any net is within a thousandth of a cylinder on a cut cone" (net: Net) {
  (top, bottom) = (F64(net.ring), F64(net.bottom_ring))
  taper_mean = (top * top + top * bottom + bottom * bottom) / 3.0
  litres = 100.0 * (top * top * F64(net.wall) + taper_mean * F64(net.taper)) / (4.0 * pi)

  // A taper of a few layers is too coarse for that, and each layer is rounded down to a litre.
  slack = 100.0 * top * top / (4.0 * pi) / 12.0 / F64(max(net.taper, 1)) + F64(net.depth())
  expect (F64(Pen(net).litres()) - litres).abs() <= litres / 1000.0 + slack
}

test "deepening lengthens the wall and keeps the taper" {
  net = Net { ring: 120, wall: 100, taper: 80, bottom_ring: 20 }
  expect net.deepened(35) == Net { ring: 120, wall: 135, taper: 80, bottom_ring: 20 }
}
