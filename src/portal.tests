import ./samples { homefind }

test "a category falls back to the narrowest one that the portal has" {
  portal = homefind()
  expect portal.narrowest_category("residential/house") == "residential/house"
  expect portal.narrowest_category("residential/house/cottage/thatched") == "residential/house"
  expect portal.narrowest_category("residential/flat") == "residential"
  expect portal.narrowest_category("residential/houseboat") == "residential"
  expect portal.narrowest_category("commercial/shop") is none
}

test "columns can't share a heading or a field, or take a fixed heading" {
  title = Column { heading: "Title", field: :title }
  expect are_distinct([title, Column { heading: "Price", field: :price }])
  expect not are_distinct([title, Column { heading: "Title", field: :price }])
  expect not are_distinct([title, Column { heading: "Name", field: :title }])
  expect not are_distinct([Column { heading: "action", field: :title }])
}
