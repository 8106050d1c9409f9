// What's exported when a hidden address has several parts, as a flat's or a named house's has.
import ./advert { Advert, Problem, translate, Translation }
import ./listing { Address, Listing, Sentence }
import ./portal { Column, Field, Portal }
import ./privacy/hidden_addresses { HiddenAddresses }
import ./samples { hidden_home, homefind, in_locality, shown_home }

// Translates `listing` for a portal that takes every field, in an agency that also has `others`.
fn exported(listing: Listing, others: [Listing] = []) -> Translation {
  columns = Field.all.map(field => Column { heading: field.name, field })
  addresses = others.map(other => other.address) + [listing.address]
  translate(listing, Portal { ..homefind(), columns }, HiddenAddresses(addresses))
}

fn advert_for(listing: Listing, others: [Listing] = []) -> Advert {
  :advert(advert) = exported(listing, others) else panic("the listing shouldn't be held")
  expect advert.dropped.all(sentence => sentence.reason is :reveals_address)
  advert
}

fn cell(field: Field, listing: Listing, others: [Listing] = []) -> Text {
  advert_for(listing, others).cells[Int(field)]
}

fn held_for(field: Field) -> Translation {
  :held([Problem { kind: :reveals_address, column: field.name }])
}

test "a flat is held if its title gives the building" {
  street = each("Flat 3, 12 Elm Street", "Flat 3 12 Elm Street", "Apt B, 12, Elm Street")
  flat = Listing { ..hidden_home("", street), title: "Flat at 12 Elm Street" }
  expect exported(flat) == held_for(:title)
}

test "a flat may give its own number, but not the building's" {
  flat = hidden_home("Flat 3, 12", "Elm Street", ["Welcome to 12 Elm.", "Flat 3 has a balcony."])
  expect cell(:description, flat) == "Flat 3 has a balcony."
}

test "a flat may not name its block" {
  sentences = ["Flat 3, Maple Court is on the first floor.", "A maple shades the lawn."]
  var flat = hidden_home("Flat 3, Maple Court", "Elm Street", sentences)
  flat.description = [Sentence { text: "Two bedrooms." }] + flat.description
  expect cell(:description, flat) == "Two bedrooms. A maple shades the lawn."
}

test "a house's name and its street are each hidden, wherever they were typed" {
  (house, street) = each(("", "Rose Cottage, Mill Lane"), ("Rose Cottage, 12", "Mill Lane"))
  home = hidden_home(house, street, ["Rose Cottage sits on a bend.", "It is on Mill Ln."])
  expect cell(:description, home) == ""
}

test "a place after the street hides neither less of the street nor the locality" {
  street = each("Elm Street, Ashby", "Elm Street, Little Ashby")
  home = hidden_home("12", street, ["At 12 Elm Street.", "In the heart of Ashby."])
  expect cell(:description, home) == "In the heart of Ashby." and cell(:locality, home) == "Ashby"
}

test "a neighbor may not give a hidden flat's building" {
  neighbor = shown_home("14", "Elm Street", ["Next to 12 Elm St, also for sale.", "On Elm Street."])
  expect cell(:description, neighbor, [hidden_home("Flat 3, 12", "Elm Street")]) == "On Elm Street."
}

test "a shown flat keeps its address, but may not give the hidden flat's" {
  upstairs =
    shown_home("Flat 5, 12", "Elm Street", ["At 12 Elm Street.", "Above Flat 3, 12 Elm Street."])
  flat = each(hidden_home("Flat 3, 12", "Elm Street"), hidden_home("", "Flat 3, 12 Elm Street"))
  expect cell(:street_address, upstairs, [flat]) == "Flat 5, 12 Elm Street"
  expect cell(:description, upstairs, [flat]) == "At 12 Elm Street."
}

test "a neighbor may not give a hidden house's name with its street" {
  neighbor = shown_home("14", "Mill Lane", ["Next to Rose Cottage, Mill Lane.", "On Mill Lane."])
  expect cell(:description, neighbor, [hidden_home("", "Rose Cottage, Mill Lane")])
    == "On Mill Lane."
}

test "a house's number is found though something was typed before or after it" {
  (house, street) = each(
    ("No. 12", "Elm Street"),
    ("", "No. 12 Elm Street"),
    ("3/12", "Elm Street"),
    ("", "Flat 2/1 12 Elm Street"),
    ("", "Rose Cottage 12 Elm Street"),
    ("", "12 Elm Street Apt 3"),
    ("12 Apt 3", "Elm Street"),
  )

  home = hidden_home(house, street, ["At 12 Elm Street.", "On Elm Street.", "Welcome to 12 Elm."])
  expect cell(:description, home) == ""
  neighbor = shown_home("14", "Elm Street", ["Next to 12 Elm Street.", "On Elm Street."])
  expect cell(:description, neighbor, [home]) == "On Elm Street."
}

test "a house's letter isn't taken for part of its street" {
  expect cell(:description, hidden_home("", "12-B Elm Street", ["On Elm Street."])) == ""
}

test "a number may follow its street with no comma" {
  neighbor = shown_home("", "Calle Mayor 14", ["Next to Calle Mayor 12.", "On Calle Mayor."])
  home = hidden_home("", "Calle Mayor 12", ["On Calle Mayor."])
  expect cell(:description, neighbor, [home]) == "On Calle Mayor."
  expect cell(:description, home) == ""
}

test "a neighbor may not give a hidden address in a script that has no spaces" {
  neighbor = shown_home("", "中山路5号", ["位于中山路3号附近。", "位于中山路。"])
  expect cell(:description, neighbor, [hidden_home("", "中山路3号")]) == "位于中山路。"
}

test "a direction is found in its long form and its short one" {
  street = each("North Main Street", "N. Main St")
  text = each("12 North Main Street", "12 N Main St")
  expect cell(:description, shown_home("14", street, [text]), [hidden_home("12", street)]) == ""
  expect cell(:description, hidden_home("12", street, ["At 12 North Main.", "At 12 N Main."])) == ""
}

test "Apt is found as Apartment" {
  upstairs = shown_home("Apt 5", "Maple Court", ["Above Apartment 3, Maple Court."])
  expect cell(:description, upstairs, [hidden_home("Apt 3", "Maple Court")]) == ""
}

// The tests below put an address together from known parts, in each way that an agent might type
// it. So they know what gives it away without having to take it apart as the screen does.
table Flat   | typed: Str {
  no_flat    | ""
  flat       | "Flat 3"
  apartment  | "APARTMENT 10a"
  apt        | "Apt. B"
  unit       | "unit #4"
  of_a_floor | "Flat 2/1"
}

table Building | typed: Str     | respelled: Str {
  unnamed      | ""             | ""
  block        | "Maple Court"  | "maple ct."
  cottage      | "Rose Cottage" | "RÓSE-COTTAGE"
}

table Number | typed: Str | given: Str {
  unnumbered | ""         | ""
  digits     | "12"       | "12"
  lettered   | "7b"       | "7b"
  hyphenated | "7-B"      | "7b"
  labeled    | "No. 12"   | "12"
  of_a_unit  | "6/12"     | "12"
}

table Street | typed: Str            | respelled: Str      | short: Str {
  elm        | "Elm Street"          | "Elm St"            | "Elm"
  saint      | "St John's Road"      | "Saint Johns Rd"    | "St John's"
  flat       | "Flat Iron Lane"      | "flat iron ln"      | "Flat Iron"
  north      | "North Main Street"   | "N. Main St"        | "North Main"
  east       | "E Park Rd"           | "East Park Road"    | "East Park"
  southwest  | "Southwest Bay Drive" | "S.W. Bay Dr"       | "SW Bay"
  quadrant   | "Oak Avenue NW"       | "Oak Ave Northwest" | "Oak"
}

table Place | typed: Str {
  no_place  | ""
  locality  | "ASHBY"
  hamlet    | "Little Ashby"
}

table Divider | typed: Str {
  comma       | ", "
  line_break  | "\n"
  both        | " ,\n"
  wide_comma  | "，"
}

type FlatPosition = first | run_together | after_street | run_on

data Home {
  flat: Flat,
  building: Building,
  number: Number,
  street: Street,
  place: Place,
  divider: Divider,
  flat_position: FlatPosition,
  is_number_apart: Bool,
  parts_in_house: u8,
}

fn words(texts: [Str]) -> Text { texts.filter(text => not text.is_empty()).join(" ") }

fn Home.numbered_street(self) -> Text { words([@number.typed, @street.typed]) }

// A hidden listing at this address, with `flat` as its flat.
fn Home.listing(self, flat: Str) -> Listing {
  var parts: List<Text> = [@building.typed]
  if @is_number_apart {
    parts.append([@number.typed, @street.typed])
  } else {
    parts.push(@numbered_street())
  }

  parts.retain(part => not part.is_empty())
  if not flat.is_empty() {
    match @flat_position {
      // A flat's number is one word, so the rest of "2/1" would run into the building's.
      :run_together if not flat.has('/') => parts[0] = "{flat} {parts[0]}"
      :first | :run_together => parts.insert(0, flat)
      :run_on if @number is not :unnumbered => parts[parts.size - 1].add(" {flat}")
      :after_street | :run_on => parts.push(flat)
    }
  }

  split = Int(@parts_in_house) % parts.size
  if @place is not :no_place { parts.push(@place.typed) }
  hidden_home(parts[..split].join(@divider.typed), parts[split..].join(@divider.typed))
}

// What no advert may say, unless it's showing its own address in the same building.
fn Home.giveaways(self) -> List<Text> {
  var found = List<Text>()
  for street in [@street.typed, @street.respelled] {
    if @number is not :unnumbered {
      found.append(["{@number.typed} {street}", "{@number.given} {street}"])
    }

    if @building is not :unnamed {
      found.push("{@building.typed}, {words([@number.typed, street])}")
      found.push("{@building.typed}, {words([@number.given, street])}")
      found.push("{@building.respelled}, {street}")
    }
  }

  found
}

// Wherever `listing` says `text`, that's kept out of its advert.
fn expect_screened(text: Str, listing: Listing, others: [Listing]) {
  sentence = Sentence { text: "See {text} today.", is_optional: true }
  expect cell(:description, Listing { ..listing, description: [sentence] }, others) == ""

  required = Sentence { ..sentence, is_optional: false }
  expect exported(Listing { ..listing, description: [required] }, others) == held_for(:description)
  expect exported(Listing { ..listing, title: text }, others) == held_for(:title)
  expect exported(Listing { ..listing, energy_rating: text }, others) == held_for(:energy_rating)

  address = Address { ..listing.address, postcode: text }
  expect exported(Listing { ..listing, address }, others) == held_for(:postcode)
}

fn expect_kept(text: Str, listing: Listing, others: [Listing]) {
  description: List<Sentence> = [Sentence { text, is_optional: true }]
  expect cell(:description, Listing { ..listing, description }, others) == text
}

test "a hidden listing gives no part of its address, however that was typed" (home: Home) {
  var secrets = home.giveaways() + [Text(home.street.typed), Text(home.street.respelled)]
  if home.number is not :unnumbered { secrets.push("{home.number.given} {home.street.short}") }
  if home.building is not :unnamed {
    secrets.append([home.building.typed, home.building.respelled])
  }

  if home.place is :hamlet { secrets.push(home.place.typed) }

  listing = home.listing(home.flat.typed)
  for text in secrets { expect_screened(text, listing, []) }
  for text in ["A maple, 12 roses and 7b.", "In Ashby."] { expect_kept(text, listing, []) }

  // The whole of `street` is screened whatever it is, and so is a `house` that has no digits.
  flat = home.flat.typed
  if listing.address.street == flat or (home.flat is :apt and listing.address.house == flat) {
    expect_screened(flat, listing, [])
  } else {
    expect_kept("{flat} has a balcony.", listing, [])
  }
}

test "no other listing gives a hidden building, however that was typed" (home: Home) {
  others = [home.listing(home.flat.typed)]
  neighbor = shown_home("14", home.street.typed)
  for text in home.giveaways() {
    expect_screened(text, neighbor, others)
    expect_screened(text, hidden_home("5", "Quay Side"), others)
  }

  expect_kept("On {home.street.typed}.", neighbor, others)
  expect_kept("{home.building.typed} is near.", neighbor, others)
}

test "hiding one flat never holds back another for showing its own address" (
  home: Home,
  typing: Home,
) {
  // The two flats are in one building, but their agents typed it differently.
  same_building = Home {
    ..typing,
    building: home.building,
    number: home.number,
    street: home.street,
  }

  var upstairs = same_building.listing("Flat 5")
  upstairs.address.is_hidden = false
  others = [home.listing(home.flat.typed)]

  typed = words([upstairs.address.house else "", upstairs.address.street])
  expect cell(:street_address, upstairs, others) == typed
  for text in home.giveaways() { expect_kept(text, upstairs, others) }
}

test "a flat keeps its locality and postcode, though they were typed in a hidden street" {
  flat = hidden_home("", "Flat 3, 12 Elm Street, Camden, London, N1 2AB")
  var upstairs = shown_home("Flat 5, 12", "Elm Street")
  upstairs.address.locality = "Camden, London"
  upstairs.address.postcode = "N1 2AB"
  expect_kept("At 12 Elm Street, Camden, London.", upstairs, [flat])

  var neighbor = each(shown_home("14", "Elm Street"), hidden_home("14", "Elm Street"))
  neighbor.address.postcode = "N1 2AB"
  expect cell(:postcode, neighbor, [flat]) == "N1 2AB"
}

test "a hidden address isn't a listing's own for being in its locality" {
  var neighbor = shown_home("14", "Elm Street")
  neighbor.address.locality = each("12 Elm Street", "Next to 12 Elm Street")
  expect exported(neighbor, [hidden_home(each("12", "Flat 3, 12"), "Elm Street")])
    == held_for(:locality)
}

test "no other listing gives a hidden flat with its building" {
  (street, text) = each(
    ("Flat 3, Maple Court", "Flat 3, Maple Ct"),
    ("Flat 3, Maple Court, Elm Street", "Flat 3, Maple Ct"),
    ("Flat 3, 12 Elm Street, Little Ashby", "Flat 3, 12 Elm St"),
    ("12 Elm Street, Apt 3, Ashby", "12 Elm St, Apt 3"),
  )

  expect_screened(text, shown_home("", street.replace("3", "5")), [hidden_home("", street)])
}

test "a number that ends an address is only hidden with the part before it" {
  (neighbor, home) = (shown_home("", "Calle Mayor, 14"), hidden_home("", "Calle Mayor, 12, Ashby"))
  expect_screened("Calle Mayor 12", neighbor, [home])
  expect_kept("On Calle Mayor, with 12 windows.", neighbor, [home])
}

test "a flat's number of two pieces is read both ways" {
  neighbor = shown_home("14", "Elm Street")
  expect_screened("Maple Court, Elm St", neighbor, [
    hidden_home("Flat 2/1, Maple Court", "Elm Street"),
  ])
  house = each("Unit 3/12", "12, Flat 2/1", "Flat 2/1, 12", "3, 12")
  expect_screened("12 Elm St", neighbor, [hidden_home(house, "Elm Street")])
}

test "a neighbor may name the street and the place that follow a hidden number" {
  flat = hidden_home("Flat 3, 12", "Elm Street, Little Ashby")
  expect_kept("On Elm Street, Little Ashby.", shown_home("14", "Elm Street"), [flat])
}

test "Flat 1, 2 Elm Street shows its own address, but may not give a hidden number 12" {
  (flat, home) =
    (shown_home("Flat 1, 2", "Elm Street"), hidden_home(each("12", "Flat 3, 12"), "Elm Street"))
  expect cell(:street_address, flat, [home]) == "Flat 1, 2 Elm Street"
  expect_screened("12 Elm Street", flat, [home])
}

// With so few, the same digits often make different numbers.
table Digits | typed: Str {
  one        | "1"
  two        | "2"
  eleven     | "11"
  twelve     | "12"
  more       | "112"
}

test "a listing may give a hidden building exactly if that's where it is" {
  (flat, number) = (each(Digits.all).typed, each(Digits.all).typed)
  (hidden_flat, hidden_number) = (each(Digits.all).typed, each(Digits.all).typed)
  listing = shown_home("Flat {flat}, {number}", "Elm Street")
  others = [hidden_home("Flat {hidden_flat}, {hidden_number}", "Elm Street")]

  expect cell(:street_address, listing, others) == "Flat {flat}, {number} Elm Street"
  for (text, is_own) in [
    ("{hidden_number} Elm St", number == hidden_number),
    ("Flat {hidden_flat}, {hidden_number} Elm St", number == hidden_number and flat == hidden_flat),
  ] {
    if is_own { expect_kept(text, listing, others) } else { expect_screened(text, listing, others) }
  }
}

// How an address is written in different places, with # for its number. `zero` is its digit 0.
table Custom | written: Str    | street: Str   | space: Str | zero: Char {
  english    | "# Elm Street"  | "Elm Street"  | " "        | '0'
  spanish    | "Calle Mayor #" | "Calle Mayor" | " "        | '0'
  german     | "Hauptstraße #" | "Hauptstraße" | " "        | '0'
  arabic     | "# شارع النيل"  | "شارع النيل"  | " "        | '٠'
  chinese    | "中山路#号"     | "中山路"      | ""         | '0'
  japanese   | "さくら通り#番" | "さくら通り"  | ""         | '０'
  thai       | "# ถนนสีลม"      | "ถนนสีลม"      | ""         | '๐'
}

fn Custom.address(self, number: u8) -> Text {
  var digits = ""
  for digit in "{number}".bytes {
    digits.push_char(Char.of(u32(Int(@zero) + Int(digit - '0'))) else panic("it's a digit"))
  }

  @written.replace("#", digits)
}

test "another listing may give an address exactly if it isn't the hidden one" (
  number: u8,
  given: u8,
) {
  custom = each(Custom.all)
  home = hidden_home("", custom.address(number) + each("", ", Ashby"))
  elsewhere = shown_home("5", "Quay Side")
  for near in [number, given] {
    text = ["近", custom.address(near), "近"].join(custom.space)
    if near == number {
      expect_screened(text, elsewhere, [home])
    } else {
      expect_kept(text, elsewhere, [home])
    }
  }

  expect_kept(custom.street, elsewhere, [home])
  if custom.space == " " { expect_screened(custom.street, home, []) }
}

// Two places that an agent may type after the street, and that are other listings' locality.
table District | typed: Str              | respelled: Str {
  borough      | "Camden, London"        | "CAMDEN (London)"
  saint        | "St Albans, Herts"      | "Saint Albans, Herts."
  northern     | "North Shields, Tyne"   | "N. Shields, Tyne"
  postal       | "Ballsbridge, Dublin 4" | "Ballsbridge Dublin 4"
  initials     | "Washington, D.C."      | "Washington DC"
  unspaced     | "朝阳区，北京"          | "朝阳区北京"
}

fn Home.listing_in(self, district: District) -> Listing {
  var listing = @listing(@flat.typed)
  listing.address.street = "{listing.address.street}{@divider.typed}{district.typed}"
  listing
}

// The title and the other fields aren't held back for `text` either.
fn expect_allowed(text: Str, listing: Listing, others: [Listing]) {
  expect_kept(text, Listing { ..listing, title: text, energy_rating: text }, others)
}

test "a hidden address costs no listing the name of its own locality" (
  home: Home,
  district: District,
  is_hidden: Bool,
) {
  others = [home.listing_in(district)]
  var elsewhere = shown_home("5", "Quay Side")
  elsewhere.address.is_hidden = is_hidden
  for locality in [Text(district.typed), Text(district.respelled), "By {district.typed}, UK"] {
    local = in_locality(elsewhere, locality)
    expect cell(:locality, local, others) == locality
    for text in [district.typed, district.respelled] { expect_allowed("In {text}.", local, others) }
    for text in home.giveaways() { expect_screened(text, local, others) }
  }

  expect_screened(district.typed, elsewhere, others)
}

test "a numbered part or a whole address counts even in a locality" (
  home: Home,
  district: District,
  is_hidden: Bool,
) {
  secret = home.listing_in(district)
  var texts: List<Text> = [words([secret.address.house else "", secret.address.street])]
  if home.number is not :unnumbered { texts.append(home.giveaways()) }

  var elsewhere = shown_home("5", "Quay Side")
  elsewhere.address.is_hidden = is_hidden
  for text in texts {
    expect exported(in_locality(elsewhere, text), [secret]) == held_for(:locality)
  }
}

test "parts count in a locality if they're a whole address, or have its flat or number" {
  (house, street, locality) = each(
    ("Rose Cottage", "Mill Lane", "Rose Cottage, Mill Lane"),
    ("", "Rose Cottage, Mill Lane", "Near Rose Cottage, Mill Ln"),
    ("", "Rose Cottage, Mill Lane, Ashby", "Rose Cottage, Mill Lane"),
    ("The Barn", "Oak Farm, Mill Lane, Ashby", "The Barn, Oak Farm, Mill Lane"),
    ("Flat 3, Maple Court", "Elm Street, Camden", "Flat 3, Maple Court"),
    ("Maple Court Apt 3", "Elm Street, Camden", "Maple Court Apt 3, Elm Street"),
    ("Casa Rosa", "Calle Mayor, 12", "Calle Mayor 12"),
    ("Casa Rosa", "Calle Mayor, 12 B", "Calle Mayor 12 B"),
    ("Casa Rosa", "Calle Mayor, B", "Calle Mayor B"),
  )

  // For this one they're only two unnumbered parts, which mustn't let the other's address out.
  longer = hidden_home("The Annex", "Rose Cottage, Mill Lane, Camden")
  others = each([hidden_home(house, street), longer], [longer, hidden_home(house, street)])
  expect exported(in_locality(shown_home("5", "Quay Side"), locality), others)
    == held_for(:locality)
}

test "a hidden listing's locality doesn't let it give its own address" {
  (street, locality) = each(
    ("Elm Street, Camden, London", "Greater Camden, London"),
    ("Elm Street, N Shields, S Tyne", "North Shields, South Tyne"),
  )

  expect exported(in_locality(hidden_home("12", street), locality)) == held_for(:locality)
}

test "a house and its street are hidden, whatever else was typed with them" {
  (house, street, text) = each(
    ("12", "Elm Street Suite 3", "View 12 Elm Street today."),
    ("12", "Elm Street #3", "View 12 Elm St today."),
    ("Plot 12", "Elm Street", "Next door to 12 Elm Street."),
    ("12, Top Floor", "Elm Street", "Next door to 12 Elm Street."),
    ("350", "E 200 S, Apt 4", "View 350 E 200 S today."),
    ("Apt 4", "350 E 200 S", "View 350 E 200 S today."),
    ("12", "गांधी रोड, करोल बाग", "12 गांधी रोड पर घर।"),
  )

  home = hidden_home(house, street)
  expect_screened(text, home, [])
  expect_screened(text, shown_home("1", "Oak Road"), [home])
}

test "a hidden listing may not give its house and street in a web address" {
  expect_screened("www.7StJohnsRoad.example", hidden_home("7", "St Johns Road"), [])
}

test "a house and its street hide no other house, and no flat's number" {
  others = [hidden_home("12", "Elm Street Suite 3"), hidden_home("Flat 3", "Elm Street")]
  upstairs = shown_home("12", "Elm Street Suite 5")
  expect cell(:street_address, upstairs, others) == "12 Elm Street Suite 5"
  expect_kept("View 12 Elm Street today.", upstairs, others)
  for text in ["Close to Elm Street.", "Opposite 112 Elm Street.", "Opposite 3 Elm Street."] {
    expect_kept(text, shown_home("1", "Oak Road"), others)
  }
}

// The tests below put any words around a house's number and its street's first two, so the screen
// can't tell where the street's name ends. `other` differs in its second word.
table Opening | typed: Str  | in_full: Str    | other: Str {
  plain       | "Elm St"    | "Elm Street"    | "Elm Grove"
  saint       | "St Johns"  | "Saint Johns"   | "St Marys"
  both_short  | "Mt Pl"     | "Mount Place"   | "Mt Rd"
  half_short  | "N Mt"      | "North Mount"   | "N Gate"
  grid        | "E 200"     | "East 200"      | "E 2000"
  numbered    | "75 St"     | "75 Street"     | "75 Ave"
  possessive  | "King’s Rd" | "Kings Road"    | "King's Lane"
  initials    | "S.W. Bay"  | "Southwest Bay" | "S.W. Oak"
  hindi       | "गांधी रोड"  | "गांधी रोड"      | "गांधी नगर"
  tamil       | "நேரு சாலை" | "நேரு சாலை"     | "நேரு நகர்"
}

// How the number, which is #, may be typed in `house`. With no #, `street` begins with it.
const house_forms: List<Text> = [
  "#", "Plot #", "Rose Cottage #", "Top Flat #", "# (rear)", "#, Top Floor", "Block 9, #",
  "Flat 9, #", "#, Apt 9", "# Apt 9", "#, Flat 9/1", "Unit 9/#", "", "Apt 9", "Garden Flat 9",
  "Rose Cottage",
]

const endings: List<Text> = [
  "", " Suite 9", " #9", " Apt PH1", " S, Apt 9", " Flat GF", " Camden", " East Wing", ", करोल बाग",
]

data Premises {
  number: u8,
  has_letter: Bool,
  opening: Opening,
  house: u8,
  ending: u8,
  has_flat: Bool,
}

fn Premises.given(self) -> Text { "{@number}{if @has_letter { "b" } else { "" }}" }

fn Premises.listing(self) -> Listing {
  house = house_forms[Int(@house) % house_forms.size]
  street = words([
    if @has_flat { "Unit C," } else { "" },
    if house.has('#') { "" } else { @given() },
    @opening.typed + endings[Int(@ending) % endings.size],
  ])

  hidden_home(house.replace("#", @given()), street)
}

fn Premises.giveaways(self) -> List<Text> {
  ["{@given()} {@opening.typed}", "{@given()}, {@opening.in_full}"]
}

test "no listing gives a hidden number with its street's first two words" (premises: Premises) {
  home = premises.listing()
  for text in premises.giveaways() {
    expect_screened(text, shown_home("1", "Oak Road"), [home])
    expect_screened(text, hidden_home("1", "Oak Road"), [home])
    expect_screened(text, home, [])
    expect_screened("#See{text.replace(" ", "").replace(",", "")}Today", home, [])
  }

  (number, opening, neighbor) = (premises.given(), premises.opening, shown_home("1", "Oak Road"))
  expect_kept("{number} {opening.other}", neighbor, [home])

  // Where "75 St" is all of a part, it reads as a house and its street, whatever comes before it.
  text = "999{number} {opening.typed}"
  if home.address.street.split(',').any(part => part.ends_with("75 St")) {
    expect_screened(text, neighbor, [home])
  } else {
    expect_kept(text, neighbor, [home])
  }
}

test "a listing whose shown address has a hidden number and street may give them" (
  premises: Premises,
  house: u8,
) {
  var next_door = premises.listing()
  next_door.address.is_hidden = false
  others = [Premises { ..premises, house, ending: 1 }.listing()]  // It's Suite 9.
  typed = words([next_door.address.house else "", next_door.address.street])
  expect cell(:street_address, next_door, others) == typed
  for text in premises.giveaways() { expect_kept(text, next_door, others) }
}

test "a pasted link or HTML may not give a hidden address" {
  (street, text) = each(
    ("Elm Street", "https://maps.example/?q=12%20Elm%20Street"),
    ("Elm Street", "12&nbsp;Elm&nbsp;Street"),
    ("King's Road", "12 King&#39;s Road"),
  )

  home = hidden_home("12", street)
  for listing in [home, shown_home("1", "Oak Road")] { expect_screened(text, listing, [home]) }
}

test "other escapes are exported as they were typed, even malformed ones" {
  text = "100% new, see https://agency.example/Spring%20Brochure.pdf &amp; %ZZ %FF &#99999999;"
  home = hidden_home("12", each("Elm Street", "King's Road"))
  for listing in [home, shown_home("1", "Oak Road")] { expect_allowed(text, listing, [home]) }
}

type Escape = unescaped | percent | lower_percent | decimal | padded | hex | named

fn Escape.apply(self, char: Char) -> Text {
  plain = "{char}"
  match self {
    :unescaped => plain
    :percent => plain.bytes.map(byte => "%{Int(byte).hex(2).upper_ascii()}").join("")
    :lower_percent => Escape.percent.apply(char).lower_ascii()
    :decimal => "&#{Int(char)};"
    :padded => "&#{Int(char).zero_pad(25)};"
    :hex => "&#X{Int(char).hex(1)};"
    :named => plain.replace("&", "&amp;").replace(" ", "&nbsp;").replace("'", "&apos;")
  }
}

type Escapes = List<Escape> where not it.is_empty()

// Writes each character of `text` with the next of `escapes`.
fn escaped(text: Str, escapes: Escapes) -> Text {
  var written = ""
  for at, char in text.char_list() { written.add(escapes[at % escapes.size].apply(char)) }
  written
}

test "a text gives an address however it's escaped, and whatever is malformed beside it" (
  escapes: Escapes,
) {
  street =
    each("Elm Street", "King's Road", "Bell & Book Lane", "Rue Émile Zola", "中山路", "𠮷田町")
  (home, malformed) =
    (hidden_home("12", street), each("", "100%", "%FF", "%E4%B8", "&#xD800;", "&#", "&"))
  for (number, is_held) in [("12", true), ("13", false)] {
    text = malformed + escaped(" {number} {street} ", escapes) + malformed
    expect (cell(:description, shown_home("1", "Oak Road", [text]), [home]) == "") == is_held
    expect cell(:description, hidden_home("12", street, [text])) == ""
  }
}

test "a text is only decoded once" {
  space =
    each("%2520", "&amp;nbsp;", "%26nbsp;", "&#37;20", "&amp;#32;", "&#32", "&#+32;", "&emsp;")
  home = hidden_home("12", "Elm Street")
  for listing in [home, shown_home("1", "Oak Road")] {
    expect_kept("12{space}Elm{space}Street", listing, [home])
  }
}

test "a listing keeps its own address and locality, though they were pasted with escapes" {
  escapes: Escapes = [each(Escape.percent, :decimal, :named)]
  street = escaped("King's Road", escapes)
  upstairs = in_locality(shown_home("Flat 5, 12", street), escaped("Camden, London", escapes))
  others = [hidden_home("Flat 3, 12", "King's Road, Camden, London")]
  expect cell(:street_address, upstairs, others) == "Flat 5, 12 {street}"
}

test "one number gives no address, however it runs a house's and a street's digits together" (
  house: u8,
  block: u8,
  before: u8,
  after: u8,
) {
  street = each("E # St", "# St", "E # S, Apt 4", "#", "# 1", "#-1").replace("#", "{block}")
  home = Listing {
    ..hidden_home(each("{house}", "Flat 3, {house}"), street),
    price: none,
    bedrooms: none,
  }

  for digits in ["{house}{block}", "{house}{block}1", "{before}{house}{block}{after}"] {
    price = digits.to_int() else panic("it's a number")
    (pointed, grouped) = ("{digits[..1]}.{digits[1..]}", price.with_commas())
    for number in [digits, pointed, grouped, "{house},{block}"] {
      text = "Now £{number}!"
      expect_allowed(text, Listing { ..shown_home("1", "Oak Road"), price }, [home])
      if text.contains(street) {
        expect_screened(text, home, [])
      } else {
        expect_allowed(text, home, [])
      }
    }
  }
}

test "two numbers may still give an address, even beside one that has their digits" {
  text = each("5 75", "5/75", "5, 75", "5 75 for 575000", "5,75 or 5-75")
  expect_screened(text, hidden_home("5", "E 75 St"), [])
  expect_screened(text, shown_home("1", "Oak Road"), [hidden_home("5", "75")])
  expect_screened("5 1.2", shown_home("1", "Oak Road"), [hidden_home("5", "1.2")])
}
