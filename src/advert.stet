// Translates a listing into one portal's columns.
import json { Json }
import ./description
import ./listing { Address, Listing, Sentence }
import ./portal { Column, Field, Portal }
import ./privacy { Screen }
import ./privacy/hidden_addresses { HiddenAddresses }

pub type DropReason = too_long | reveals_address
pub data DroppedSentence is Json { text: Text, reason: DropReason }

pub data Advert {
  cells: List<Text>,       // one for each of the portal's columns
  matched_category: Text,  // the listing's own category, or the broader one that it fell back to
  dropped: List<DroppedSentence>,
}

pub type ProblemKind = no_category | missing | too_long | reveals_address
pub data Problem is Json { kind: ProblemKind, column: Text? = none }

// A listing is held back from a portal if it can't be made to fit.
pub type Translation = advert(Advert) | held(List<Problem>) | not_for_sale

// Whether this is an advert that lost a sentence for giving a hidden address.
pub fn Translation.is_redacted(self) -> Bool {
  self is :advert(advert) and advert.dropped.any(sentence => sentence.reason is :reveals_address)
}

pub fn translate(listing: Listing, portal: Portal, hidden: HiddenAddresses) -> Translation {
  claim (result is :not_for_sale) == (listing.status is not :available)
  claim if result is :advert(advert) { fits(advert.cells, portal) }
  claim if result is :advert(advert) { hides_street(advert.cells, listing.address) }

  // The screen is what keeps out a part of the address, its house, or another listing's address.
  claim if result is :advert(advert) { is_screened(advert.cells, listing.address, hidden) }

  claim if result is :advert(advert) {
    portal.narrowest_category(listing.category) == advert.matched_category
      and gives_fields(advert.cells, listing, portal)
  }

  if listing.status is not :available { return :not_for_sale }
  matched_category =
    portal.narrowest_category(listing.category) else return :held([Problem { kind: :no_category }])

  screen = Screen(listing.address, hidden)
  var advert = Advert { cells: [], matched_category, dropped: [] }, problems = List<Problem>()
  for column in portal.columns {
    invariant if problems.is_empty() { is_screened(advert.cells, listing.address, hidden) }

    cell: Text = match column.field {
      :category =>
        portal.categories.get(matched_category) else panic("the portal has this category")
      :title => listing.title
      :description =>
        description.join(fit_description(listing.description, column, screen, edit advert.dropped))
      :street_address => street_address(listing.address)
      :locality => listing.address.locality
      :postcode => listing.address.postcode else ""
      :price => number_cell(listing.price)
      :bedrooms => number_cell(listing.bedrooms)
      :bathrooms => number_cell(listing.bathrooms)
      :floor_area => number_cell(listing.floor_area)
      :energy_rating => listing.energy_rating else ""
    }

    if problem_with(cell, column, screen) is some(kind) {
      problems.push(Problem { kind, column: column.heading })
    }

    advert.cells.push(cell)
  }

  if problems.is_empty() { :advert(advert) } else { :held(problems) }
}

// Whether each cell gives its column's field of this listing.
pub spec fn gives_fields(cells: [Text], listing: Listing, portal: Portal) -> Bool {
  opaque
  cells.size == portal.columns.size
    and portal.narrowest_category(listing.category) is some(matched)
    and every i in 0..cells.size {
      gives_field(cells[i], portal.columns[i].field, listing, portal.categories.get(matched))
    }
}

// Whether the cell is that field in full, apart from a description's optional sentences.
spec fn gives_field(cell: Str, field: Field, listing: Listing, category: Text?) -> Bool {
  address = listing.address
  match field {
    :category => category == cell
    :title => cell == listing.title
    :description => any kept: List<Sentence> {
      description.lacks_only_optional(kept, listing.description) and cell == description.join(kept)
    }
    :street_address => cell == street_address(address)
    :locality => cell == address.locality
    :postcode => cell == (address.postcode else "")
    :price => gives_number(cell, listing.price)
    :bedrooms => gives_number(cell, listing.bedrooms)
    :bathrooms => gives_number(cell, listing.bathrooms)
    :floor_area => gives_number(cell, listing.floor_area)
    :energy_rating => cell == (listing.energy_rating else "")
  }
}

spec fn gives_number(cell: Str, number: Int?) -> Bool {
  if number is some(n) { cell == signed_decimal(n) } else { cell == "" }
}

pub spec fn fits(cells: [Text], portal: Portal) -> Bool {
  cells.size == portal.columns.size
    and every i in 0..cells.size { meets(portal.columns[i], cells[i]) }
}

spec fn meets(column: Column, cell: Str) -> Bool {
  (cell.size > 0 or not column.is_required)
    and (column.max_length is not some(limit) or cell.char_count() <= limit)
}

// This much doesn't depend on how the screen reads an address.
pub spec fn hides_street(cells: [Text], address: Address) -> Bool {
  not address.is_hidden or every cell in cells { not cell.contains(address.street) }
}

pub spec fn is_screened(cells: [Text], address: Address, hidden: HiddenAddresses) -> Bool {
  every cell in cells { not Screen(address, hidden).is_revealed_by(cell) }
}

// Every finished cell is screened, since the address may be in any field, or be spelled by two
// sentences that end up side by side.
fn problem_with(cell: Str, column: Column, screen: Screen) -> ProblemKind? {
  if screen.is_revealed_by(cell) { return :reveals_address }
  if column.is_required and cell.is_empty() { return :missing }
  if column.max_length is some(limit) and cell.char_count() > limit { return :too_long }
  none
}

fn number_cell(number: Int?) -> Text {
  if number is some(n) { "{n}" } else { "" }
}

fn street_address(address: Address) -> Text {
  claim if address.is_hidden { result == "" }
  claim address.is_hidden
    or (result.starts_with(address.house else "") and result.ends_with(address.street))

  if address.is_hidden { return "" }
  if address.house is some(house) { "{house} {address.street}" } else { address.street }
}

// The sentences that reveal an address are dropped first, so that others can have their room.
fn fit_description(
  sentences: [Sentence],
  column: Column,
  screen: Screen,
  edit dropped: List<DroppedSentence>,
) -> List<Sentence> {
  claim description.lacks_only_optional(result, sentences)

  // The agent is told of each one.
  claim result.size + dropped.size == sentences.size + old dropped.size

  var discreet = List<Sentence>()
  for at, sentence in sentences {
    invariant discreet.size + dropped.size == at + old dropped.size

    if sentence.is_optional and screen.is_revealed_by(sentence.text) {
      dropped.push(DroppedSentence { text: sentence.text, reason: :reveals_address })
    } else {
      discreet.push(sentence)
    }
  }

  shortened = description.shorten(discreet, column.max_length else return discreet)
  for sentence in shortened.dropped {
    dropped.push(DroppedSentence { text: sentence.text, reason: :too_long })
  }

  shortened.kept
}
