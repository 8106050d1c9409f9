import ./listing { Listing, Sentence }
import ./samples { cottage }
import ./staging { draft }
import ./steps { agency, put_listing }

test "the last 5,000 addresses that were hidden at deletion are screened" {
  var state = agency(), neighbor = cottage()
  for number in 1..=5_002 {
    var home = Listing { ..cottage(), status: :sold }
    home.address.house = "{number}"
    home.address.street = "Mill Lane"
    home.address.is_hidden = number != 3  // A shown one takes no room.
    put_listing(edit state, "home", home)
    remove_listing(edit state, "home")
  }

  neighbor.description =
    [1, 2, 3, 5_002].map(number => Sentence { text: "By {number} Mill Ln.", is_optional: true })
  put_listing(edit state, "a", neighbor)
  :advert(advert) = draft(state, "homefind").entries["a"].translation else panic("it should fit")
  expect advert.cells[2] == "By 1 Mill Ln. By 3 Mill Ln."
  expect state.deleted_addresses.size() == 5_000
}
