// Runs random histories against two pretend portals, which lose files, refuse rows, and answer
// late, twice or never. What each file should hold is worked out here from the spec's words.
import csv
import error
import json
import random
import server/saved_state
import ./deletion
import ./download
import ./listing { Listing, Sentence, Status }
import ./portal { Column, Portal }
import ./response
import ./samples { cottage, homefind }
import ./staging
import ./staleness
import ./state { coordinator_role, Property, State }

// Nestly takes no street and needs no price, so one portal may be due a row that the other isn't.
// It also has its own format, and lists only its failures, and then a closing row.
type Site = homefind | nestly

// With so few values, histories often come back to an earlier advert.
type House = first | second
type Wording = plain | names_own_street | gives_neighbor
type Fate = applied | refused | lost

type Edit =
  | cut_price
  | raise_price
  | remove_price
  | hide
  | show
  | sell
  | take_off_market
  | relist
  | reword(Wording)

type Step =
  | edit_listing(House, Edit)
  | delete(House)
  | list_again(House, is_hidden: Bool)
  | describe(Site, resends: Bool)
  | begin_staging(Site)
  | finish_staging(Site)
  | download(Site, Fate)
  | send(Site, Fate)  // the three above, with nothing between them
  | upload(Site, age: u8)
  | misread(Site, age: u8)  // like `upload`, once an earlier one has accepted every row

data Home {
  reference: Text,
  house: House,
  is_hidden: Bool,
  status: Status = :available,
  price: u32? = 250_000,
  wording: Wording = :plain,
}

fn Home.neighbor(self) -> House {
  if @house is :first { :second } else { :first }
}

fn Home.title(self) -> Text {
  if @wording is :names_own_street { "Gem on {@house.name} Street" } else { "A home" }
}

fn Home.sentence(self) -> Text {
  if @wording is :gives_neighbor { "Near 12 {@neighbor().name} Street." } else { "Cosy." }
}

fn Home.listing(self) -> Listing {
  var listing = Listing { ..cottage(), status: @status, title: @title(), price: none }
  if @price is some(price) { listing.price = Int(price) }
  listing.description = [Sentence { text: @sentence(), is_optional: true }]
  listing.address.street = "{@house.name} Street"
  listing.address.is_hidden = @is_hidden
  listing
}

// One listing on one portal. An advert is its cells joined by "/", and "" is no advert.
data Truth {
  shown: Text = "",  // on the portal
  last_sent: Text = "",
  ever_sent: Set<Text> = Set(),
  successes: List<Int> = [],  // exports that delivered `last_sent`, since anything else was sent
  is_acknowledged: Bool = true,
  failures: Map<Int, Text> = Map(),  // the result of each export that failed to, likewise
  latest_failure_heard: Int = 0,
}

fn Truth.has_rejected(self, wanted: Str) -> Bool {
  wanted == @last_sent
    and not @is_acknowledged
    and @failures.get(@latest_failure_heard) == "rejected"
}

// What an export is to have a portal show, by reference.
data Plan {
  number: Int,
  wanted: Map<Text, Text>,
  resends: Bool,
  is_recalled: Bool = false,
  is_corrected: Bool = false,  // A listing has changed since, which only stops a first download.
}

fn Plan.note(edit self, is_recall: Bool, is_correction: Bool) {
  if is_recall { @is_recalled = true }
  if is_correction { @is_corrected = true }
}

// A file's rows after its headings, with our words for the actions.
fn Site.read_file(self, file: Str) -> List<List<Text>> {
  var rows = copy csv.rows(file, if self is :nestly { '|' } else { ',' })[1..]
  if self is :nestly {
    words = Map.of_pairs([("withdraw", "add"), ("upd", "change"), ("add", "withdraw")])
    for edit row in rows { row[2] = words[row[2]] }
  }

  rows
}

// Nestly's words for adding and withdrawing are ours the other way round, so ours would do harm.
const nestly_formats = `"file":{"delimiter":"|",`
  + `"actions":{"add":"withdraw","change":"upd","withdraw":"add"}},`
  + `"response":{"delimiter":";","headings":{"result":"code"},"results":{"warn":"accepted",`
  + `"404":"not_found","dup":"already_listed","end":"rest_accepted"}}`

// The lines by which the portal gives one row's result.
fn Site.report(self, id: Str, reference: Str, result: Str) -> Text {
  if self is :homefind { return "{id},{reference},{result}\n" }
  codes: List<Text> = match result {
    "accepted" => []
    "not_found" => ["404", "warn"]
    "already_listed" => ["warn", "404", "dup", "E9"]
    else => ["404", "E9", "warn"]
  }

  codes.map(code => "{id};{reference};{code}\n").join("")
}

data Reply {
  number: Int,
  lines: Text = "",
  closing_line: Text = "",
  misread_lines: Text = "",  // as they'd be read if each of the portal's words meant accepted
}

// What's passed between the agency and one portal.
data Dealings {
  resends: Bool = true,
  parked: Set<Text> = Set(),  // what the last file left out for having been rejected
  pending: (staging.Draft, Plan)? = none,
  staged: Plan? = none,
  rows: List<List<Text>>? = none,  // of the staged export, once it's been downloaded
  truths: Map<Text, Truth> = Map(),
  replies: List<Reply> = [],
}

type World {
  state: State = State {},
  homes: Map<House, Home> = Map(),
  deleted_while_hidden: Set<House> = Set(),
  listings_made: Int = 0,
  sites: List<Dealings> = [Dealings {}, Dealings {}],
}

fn World.new() -> World {
  var world = World {}
  columns: List<Column> = [
    Column { heading: "Price", field: :price },
    Column { heading: "Title", field: :title },
    Column { heading: "About", field: :description },
  ]

  world.state.portals.put("homefind", homefind())
  nestly = json.encode(Portal { ..homefind(), columns }).trim_suffix("}") + ",{nestly_formats}}"
  world.state.portals.put("nestly", json.try_decode<Portal>(nestly) else panic("it's valid"))
  for house in House.all { world.list_again(house, is_hidden: false) }
  world
}

// Makes a change as the store does, and returns the code that it was refused with, or "".
fn World.change(edit self, make_edit: fn(edit State) fails error.Error) -> Text {
  var after = copy @state, tx = saved_state.fake_tx("cora", Moment.epoch(), coordinator_role)
  make_edit(edit after) catch e { return e.code }
  staleness.count_changes(edit after, @state)
  saved_state.run_rules(@state, after, edit tx)
  expect tx.broken_rule is none
  @state = after
  ""
}

fn World.put_home(edit self, take home: Home, is_recall: Bool) {
  property = Property { agent: "ann", listing: home.listing() }
  expect @change(state => state.properties.put(home.reference, property)) == ""
  is_correction = @homes.get(home.house) is some(before) and before != home
  @homes[home.house] = home

  for edit site in @sites {
    if edit site.pending is some((_, plan)) { plan.note(is_recall, is_correction) }
    if edit site.staged is some(plan) { plan.note(is_recall, is_correction) }
  }
}

fn World.list_again(edit self, house: House, is_hidden: Bool) {
  if @homes.has(house) { return }
  @listings_made += 1
  @put_home(Home { reference: "r{@listings_made}", house, is_hidden }, is_recall: is_hidden)
}

fn World.edit_listing(edit self, house: House, change: Edit) {
  before = @homes.get(house) else return
  var home = copy before
  match change {
    :cut_price => home.price = 240_000
    :raise_price => home.price = 250_000
    :remove_price => home.price = none
    :hide => home.is_hidden = true
    :show => home.is_hidden = false
    :sell => home.status = :sold
    :take_off_market => home.status = :off_market
    :relist => home.status = :available
    :reword(wording) => home.wording = wording
  }

  is_gone = before.status is :available and home.status is not :available
  is_secret = home.is_hidden and (not before.is_hidden or home.wording != before.wording)
  is_sale = before.status is not :sold and home.status is :sold
  misses_sale = is_sale and @sites.any(site => site.parked.has(home.reference))
  @put_home(home, is_recall: is_gone or is_secret or misses_sale)
}

fn World.describe(edit self, site: Site, resends: Bool) {
  portal = @state.portals.get(site.name) else panic("the portal was described")
  expect @change(state => state.portals.put(site.name, Portal {
    ..portal,
    resends_rejected: resends,
  })) == ""

  @dealings(site).resends = resends
}

fn World.delete(edit self, house: House) {
  home = @homes.get(house) else return
  truths = @sites.map(site => site.truths.get(home.reference) else Truth {})
  refusal = @change(state => deletion.remove_listing(edit state, home.reference))
  if home.status is :available {
    expect refusal == "available"
  } else if truths.any(truth => truth.last_sent != "" or not truth.is_acknowledged) {
    expect refusal == "not_withdrawn"
  } else {
    expect refusal == "" and truths.all(truth => truth.shown == "")  // No advert is left behind.
    if home.is_hidden { _ = @deleted_while_hidden.add(house) }
    _ = @homes.swap_remove(house)
  }
}

// Whether a seller has asked for this address to be kept out of other listings.
fn World.is_secret(self, house: House) -> Bool {
  @homes.get(house)?.is_hidden == true or @deleted_while_hidden.has(house)
}

fn World.loses_sentence(self, home: Home) -> Bool {
  home.wording is :gives_neighbor and @is_secret(home.neighbor())
}

fn World.advert(self, site: Site, home: Home) -> Text {
  if home.status is not :available { return "" }
  if home.is_hidden and home.wording is :names_own_street { return "" }

  text: Text = if @loses_sentence(home) { "" } else { home.sentence() }
  price: Text = if home.price is some(amount) { "{amount}" } else { "" }
  street: Text = if home.is_hidden { "" } else { "12 {home.house.name} Street" }
  match site {
    :homefind => if price == "" { "" } else { "HOUSE/{home.title()}/{text}/{street}/{price}" }
    :nestly => "{price}/{home.title()}/{text}"
  }
}

fn World.dealings(self, site: Site) -> edit Dealings { @sites[Int(site)] }

fn World.begin_staging(edit self, site: Site) {
  plan = Plan {
    number: (@dealings(site).staged?.number else 0) + 1,
    wanted: Map.of(@homes.values(), home => (home.reference, @advert(site, home))),
    resends: @dealings(site).resends,
  }

  @dealings(site).pending = (staging.draft(@state, site.name), plan)
}

fn World.save(edit self, site: Site, draft: staging.Draft, plan: Plan) {
  refusal = @change(
    state => _ = staging.save(edit state, draft, "{site.name}-{plan.number}", Moment.epoch())
  )
  if plan.number <= (@dealings(site).staged?.number else 0) {
    expect refusal == "superseded"
  } else {
    expect refusal == ""
    @dealings(site).staged = plan
    @dealings(site).rows = none
  }
}

fn World.finish_staging(edit self, site: Site) {
  (draft, plan) = @dealings(site).pending.take() else return
  @save(site, draft, plan)
}

// The portal takes one row, and returns its result.
fn Truth.receive(edit self, action: Str, wanted: Str, fate: Fate, number: Int) -> Text {
  _ = @ever_sent.add(wanted)
  if wanted != @last_sent {
    @last_sent = wanted
    @successes = []
    @failures = Map()
    @is_acknowledged = false
  }

  if fate is not :applied { return "rejected" }
  if action == "add" and @shown != "" { return "already_listed" }
  if action == "change" and @shown == "" { return "not_found" }

  result = if action == "withdraw" and @shown == "" { "not_found" } else { "accepted" }
  @shown = wanted
  @successes.push(number)
  result
}

// Whatever was staged, a file does no harm to a seller as things are now, and leaves none standing.
fn World.expect_harmless(self, site: Site, rows: [List<Text>]) {
  for _, home in @homes {
    own = rows.filter(row => row[1] == home.reference)
    shown = @dealings(site).truths.get(home.reference)?.shown else ""
    if @is_secret(home.neighbor()) {
      expect not own.any(row => row.join(",").contains(home.neighbor().name))
      expect own.size == 1 or not shown.contains(home.neighbor().name)
    }

    if home.is_hidden {
      expect not rows.any(row => row.join(",").contains("12 {home.house.name}"))
      expect not own.any(row => row.join(",").contains(home.house.name))
      expect own.size == 1 or not shown.contains(home.house.name)
    }

    if home.status is not :available {
      expect own.all(row => row[2] == "withdraw") and (own.size == 1 or shown == "")
    }
  }
}

// Whatever was staged, a new file has each of its listings as that listing is now.
fn World.expect_up_to_date(self, site: Site, rows: [List<Text>]) {
  for _, home in @homes {
    row = rows.first_where(row => row[1] == home.reference) else continue
    expect @advert(site, home) == if row[2] == "withdraw" { "" } else { row[3..].join("/") }
  }
}

fn World.to_park(self, site: Site, plan: Plan) -> Set<Text> {
  if plan.resends { return Set() }
  parked = @homes.values().filter(home => {
    truth = @dealings(site).truths.get(home.reference) else Truth {}
    wanted = plan.wanted.get(home.reference) else ""
    is_discreet = home.is_hidden or @loses_sentence(home)
    wanted != "" and truth.has_rejected(wanted) and (not is_discreet or truth.ever_sent.size == 1)
  })

  Set.of(parked.map(home => home.reference))
}

// Downloads the staged export, if there is one, and checks it.
fn World.download(edit self, site: Site, fate: Fate) {
  plan = @dealings(site).staged else return
  refusal = @change(state => download.mark_sent(edit state, site.name, plan.number, Moment.epoch()))
  is_first = @dealings(site).rows is none
  is_stale = plan.is_recalled or (plan.is_corrected and is_first)
  expect refusal == if is_stale { "stale" } else { "" }
  if is_stale { return }

  rows = site.read_file(download.file(@state, site.name, plan.number))
  if is_first { @dealings(site).parked = @to_park(site, plan) }
  @expect_harmless(site, rows)
  if is_first { @expect_up_to_date(site, rows) }
  listed = @homes.values().map(home => home.reference)
  edit dealings = @dealings(site)
  if dealings.rows is some(first_time) {
    expect rows == first_time.filter(row => listed.has(row[1]))
    return
  }

  expect rows.all(row => listed.has(row[1]) and row[0] == "{site.name}-{plan.number}")
  for reference in listed {
    wanted = plan.wanted.get(reference) else ""
    truth = dealings.truths.get(reference) else Truth {}
    count = rows.count(row => row[1] == reference)
    is_parked = dealings.parked.has(reference)
    expect @state.parked.has((site.name, reference)) == is_parked
    if is_parked {
      expect count == 0
      continue
    }

    expect count == if truth.is_acknowledged and truth.last_sent == wanted { 0 } else { 1 }
    expect count == 1 or truth.shown == wanted  // The portal is never left wrong otherwise.
  }

  var reply = Reply { number: plan.number }
  for row in rows {
    wanted = plan.wanted.get(row[1]) else panic("the listing wasn't staged")
    expect wanted == if row[2] == "withdraw" { row[3..].join("") } else { row[3..].join("/") }
    expect (wanted == "") == (row[2] == "withdraw")
    edit truth = dealings.truths.get_or_insert(row[1], Truth {})
    result = truth.receive(row[2], wanted, fate, plan.number)
    if fate is :lost { continue }
    reply.lines.add(site.report(row[0], row[1], result))
    reply.misread_lines.add(site.report(row[0], row[1], "accepted"))
    if not truth.successes.has(plan.number) { truth.failures[plan.number] = result }
  }

  if site is :nestly and fate is not :lost { reply.closing_line = "nestly-{plan.number};;end\n" }
  dealings.replies.push(reply)
  dealings.rows = rows
}

// Any staging that was already under way is left to finish later.
fn World.send(edit self, site: Site, fate: Fate) {
  overtaken = @dealings(site).pending.take()
  @begin_staging(site)
  @finish_staging(site)
  @dealings(site).pending = overtaken
  @download(site, fate)
}

fn World.post_response(edit self, site: Site, number: Int, lines: Str) {
  header = if site is :nestly { "export;reference;code" } else { "export,reference,result" }
  portal = @state.portals.get(site.name) else panic("the portal was described")
  upload = response.parse("{header}\n{lines}", portal.response_format())
  expect @change(state => _ = response.record(edit state, site.name, number, upload)) == ""
}

// Uploads the response to the newest file, or to one of the three before it. An odd age sends any
// closing row by itself, after the rest.
fn World.upload(edit self, site: Site, age: u8) {
  replies = @dealings(site).replies
  reply = replies.get(replies.size - 1 - age % 4) else return
  if age % 2 == 0 {
    @post_response(site, reply.number, reply.closing_line + reply.lines)
  } else {
    @post_response(site, reply.number, reply.lines)
    @post_response(site, reply.number, reply.closing_line)
  }

  for _, edit truth in @dealings(site).truths {
    if truth.successes.has(reply.number) { truth.is_acknowledged = true }
    if truth.failures.has(reply.number) {
      truth.latest_failure_heard = max(truth.latest_failure_heard, reply.number)
    }
  }
}

// Homefind's words are misread, and Nestly's closing row is uploaded before its failures. Once the
// true response follows, that has made no difference.
fn World.misread(edit self, site: Site, age: u8) {
  replies = @dealings(site).replies
  reply = replies.get(replies.size - 1 - age % 4) else return
  @post_response(site, reply.number, reply.misread_lines + reply.closing_line)
  @upload(site, age)
}

fn check_history(steps: [Step]) {
  var world = World()
  for step in steps {
    match step {
      :edit_listing(house, change) => world.edit_listing(house, change)
      :delete(house) => world.delete(house)
      :list_again(house, is_hidden) => world.list_again(house, is_hidden)
      :describe(site, resends) => world.describe(site, resends)
      :begin_staging(site) => world.begin_staging(site)
      :finish_staging(site) => world.finish_staging(site)
      :download(site, fate) => world.download(site, fate)
      :send(site, fate) => world.send(site, fate)
      :upload(site, age) => world.upload(site, age)
      :misread(site, age) => world.misread(site, age)
    }
  }

  // Once a portal behaves, and parked rows are tried again, one export puts right any addition that
  // should have been a change, or the reverse, and a second delivers everything.
  for site in Site.all {
    world.describe(site, resends: true)
    for _ in 0..2 {
      world.send(site, :applied)
      world.upload(site, age: 0)
    }

    world.send(site, :applied)
    expect world.dealings(site).rows?.size == 0
  }
}

test "each export has exactly the unacknowledged changes that aren't parked" (steps: List<Step>) {
  set_time_limit(120s)
  check_history(steps)
}

fn pick<T: Copy + Owned>(edit rng: random.Rng, choices: [T]) -> T {
  choices[rng.below(choices.size)]
}

fn random_step(edit rng: random.Rng) -> Step {
  (house, site) = (pick(edit rng, House.all), pick(edit rng, Site.all))
  fate = pick(edit rng, [Fate.applied, :applied, :refused, :lost])
  edits: List<Edit> = [
    :cut_price,
    :raise_price,
    :remove_price,
    :hide,
    :show,
    :sell,
    :take_off_market,
    :relist,
    :relist,
    :reword(pick(edit rng, Wording.all)),
    :reword(pick(edit rng, Wording.all)),
  ]

  match rng.below(19) {
    0..=3 => :edit_listing(house, pick(edit rng, edits))
    4 => :delete(house)
    5 => :list_again(house, rng.below(2) == 0)
    6 | 7 => :begin_staging(site)
    8 | 9 => :finish_staging(site)
    10 | 11 => :download(site, fate)
    12 => :send(site, fate)
    13 => :describe(site, rng.below(3) == 0)
    14 | 15 => :misread(site, pick(edit rng, [u8(0), 0, 1, 2, 3]))
    else => :upload(site, pick(edit rng, [u8(0), 0, 1, 2, 3]))
  }
}

// A deletion takes a sale, two withdrawals and their answers, which a short history seldom has.
test "so does each export of a long history" (seed: u64) {
  set_time_limit(120s)
  var rng = random.new(seed)
  check_history(List.filled_by(300, _ => random_step(edit rng)))
}
