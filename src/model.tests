// Runs random histories against a pretend portal, which loses files, refuses rows, and answers
// late, twice or never. What each file should hold is worked out here from the spec's words.
import csv
import ./download
import ./response
import ./samples { cottage, homefind }
import ./staging
import ./state { Property, State }

// With so few values, histories often come back to an earlier advert.
type House = first | second
type Edit = cut_price | raise_price | hide | show | sell | relist
type Fate = applied | refused | lost
type Step = edit_listing(House, Edit) | send(Fate) | upload(age: u8)

// An advert is its street and price, and "" is no advert.
data Truth {
  wanted: Text,
  shown: Text = "",  // on the portal
  last_sent: Text = "",
  successes: List<Int> = [],  // exports that delivered `last_sent`, since anything else was sent
  is_acknowledged: Bool = true,
}

type World { state: State, truths: Map<Text, Truth>, responses: List<Text> = [] }

fn World.new() -> World {
  var world = World { state: State {}, truths: Map() }
  world.state.portals.put("p", homefind())
  for house in House.all {
    var listing = cottage()
    listing.address.street = "{house.name} Street"
    world.state.properties.put(house.name, Property { agent: "ann", listing })
    world.truths[house.name] = Truth { wanted: "12 {house.name} Street/250000" }
  }

  world
}

fn World.truth(self, reference: Str) -> edit Truth {
  @truths.get(reference) else panic("there's no such house")
}

fn World.edit_listing(edit self, house: House, change: Edit) {
  var listing = @state.properties.get(house.name)?.listing else panic("there's no such house")
  match change {
    :cut_price => listing.price = 240_000
    :raise_price => listing.price = 250_000
    :hide => listing.address.is_hidden = true
    :show => listing.address.is_hidden = false
    :sell => listing.status = :sold
    :relist => listing.status = :available
  }

  street: Text = if listing.address.is_hidden { "" } else { "12 {house.name} Street" }
  wanted: Text = if listing.status is :sold { "" } else { "{street}/{listing.price else 0}" }
  @truth(house.name).wanted = wanted
  @state.properties.put(house.name, Property { agent: "ann", listing })
}

// The portal takes one row, and returns its result.
fn Truth.receive(edit self, action: Str, fate: Fate, number: Int) -> Text {
  if @wanted != @last_sent {
    @last_sent = @wanted
    @successes = []
    @is_acknowledged = false
  }

  if fate is not :applied { return "rejected" }
  if action == "add" and @shown != "" { return "already_listed" }
  if action == "change" and @shown == "" { return "not_found" }

  result = if action == "withdraw" and @shown == "" { "not_found" } else { "accepted" }
  @shown = @wanted
  @successes.push(number)
  result
}

// Stages and downloads an export, checks it, and returns how many rows it had.
fn World.send(edit self, fate: Fate) -> Int {
  number = @responses.size + 1
  draft = staging.draft(@state, "p")
  _ = staging.save(edit @state, draft, "export-{number}", Moment.epoch())
  download.mark_sent(edit @state, "p", number, Moment.epoch())
  file = csv.rows(download.file(@state, "p", number), ',')
  rows = file[1..]

  for reference, truth in @truths {
    count = rows.count(row => row[1] == reference)
    expect count == if truth.is_acknowledged and truth.last_sent == truth.wanted { 0 } else { 1 }
    expect count == 1 or truth.shown == truth.wanted  // The portal is never left wrong.
  }

  var answers = "export,reference,result\n"
  for row in rows {
    edit truth = @truth(row[1])
    expect truth.wanted == if row[2] == "withdraw" { "" } else { "{row[6]}/{row[7]}" }
    result = truth.receive(row[2], fate, number)
    if fate is not :lost { answers.add("{row[0]},{row[1]},{result}\n") }
  }

  @responses.push(answers)
  rows.size
}

fn World.upload(edit self, number: Int) {
  _ = response.record(edit @state, "p", number, response.parse(@responses[number - 1]))
  for _, edit truth in @truths {
    if truth.successes.has(number) { truth.is_acknowledged = true }
  }
}

test "each export has exactly the unacknowledged changes" (steps: List<Step>) {
  set_time_limit(120s)
  var world = World()

  for step in steps {
    match step {
      :edit_listing(house, change) => world.edit_listing(house, change)
      :send(fate) => _ = world.send(fate)
      :upload(age) => if age % 4 < world.responses.size {
        world.upload(world.responses.size - age % 4)
      }
    }
  }

  // Once the portal behaves, one export puts right any addition that should have been a change, or
  // the reverse, and a second delivers everything.
  for _ in 0..2 {
    _ = world.send(:applied)
    world.upload(world.responses.size)
  }

  expect world.send(:applied) == 0
}
