import ./advert { Advert }
import ./deletion
import ./listing { Sentence }
import ./samples { cottage }
import ./steps { agency, put_listing, send_and_reject }

test "a draft can't replace an export that was staged after it" {
  var state = agency()
  slow = draft(state, "homefind")
  quick = draft(state, "homefind")
  _ = save(edit state, quick, "quick", Moment.epoch())
  expect save(edit state, slow, "slow", Moment.epoch()) fails error.Error { status: 409, .. }
}

test "a listing that's deleted during staging leaves no entry" {
  var state = agency()
  expect state.properties.update("a", property => { property.listing.status = :sold })
  early = draft(state, "homefind")
  deletion.remove_listing(edit state, "a")
  _ = save(edit state, early, "id", Moment.epoch())
  expect state.entries.size() == 0
}

test "a portal's newest 100 exports are kept" {
  var state = agency()
  for _ in 0..101 { send_and_reject(edit state) }

  expect state.exports.size() == 100 and not state.exports.has(("homefind", 1))
  expect state.sent.size() == 100 and state.sent.get(("homefind", 101, "a")) == :add
  expect state.unaccepted.size() == 100 and not state.unaccepted.has(("homefind", 1, "a"))
}

// Otherwise a change would look as if it had already been delivered.
test "two adverts are the same content only if each heading and cell is" {
  texts: List<Text> = ["", "1", "11", ",", `","`]
  var seen = List<Content>()
  for heading in texts {
    for first in texts {
      for second in texts {
        advert = Advert { cells: [first, second], matched_category: "", dropped: [] }
        content = content_of(:advert(advert), ["Beds", heading])
        expect not seen.has(content)
        seen.push(content)
      }
    }
  }
}

test "each of many hidden addresses is kept out of another listing's advert" {
  var state = agency()
  for number in 0..1_200 {
    var home = cottage(), neighbor = cottage()
    home.status = if number % 3 == 0 { :sold } else { :available }
    home.address.house = "{number}"
    home.address.street = "Mill Lane"
    home.address.is_hidden = number % 10 != 0
    neighbor.description = [Sentence { text: "By {number} Mill Ln.", is_optional: true }]
    put_listing(edit state, "home {number}", home)
    put_listing(edit state, "by {number}", neighbor, agent: "bo")
  }

  entries = draft(state, "homefind").entries
  for number in 0..1_200 {
    :advert(advert) = entries["by {number}"].translation else panic("the listing should fit")
    expect advert.cells[2] == if number % 10 == 0 { "By {number} Mill Ln." } else { "" }
  }
}
