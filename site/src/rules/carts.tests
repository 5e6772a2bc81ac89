test "springs and drivers each add tiers, up to seven" {
  expect Surface.all.map(surface => Cart {}.carries(surface)) == [1, 2, 3, 4, 6]
  expect Surface.all.map(surface => Cart { springs: :leaf }.carries(surface)) == [2, 3, 4, 5, 7]

  best = Cart { springs: :coil, driver: :anselm }
  expect Surface.all.map(surface => best.carries(surface)) == [5, 6, 7, 7, 7]
}

test "upgrades come one at a time, and run out" {
  expect Cart {}.upgraded(:springs) == some((Cart { springs: :leaf }, 1400))
  expect Cart {}.upgraded(:driver) == some((Cart { driver: :marta }, 600))
  expect Cart { springs: :coil }.upgraded(:springs) is none
  expect Cart { driver: :anselm }.upgraded(:driver) is none
}
