// The steps that scenes share. A scene runs the real server on a simulated network, disk and clock.
// Cora is its coordinator, Ann is an agent, and the portal is homefind unless another is named.
import csv
import json
import server/scenarios { Reply, TestClient, anonymous, as_user }
import ../listing { Listing }
import ../main { with_server }
import ../samples { cottage }

// Starts a server whose portal has this description, and passes `scene` Cora and Ann.
pub fn with_agency(description: Str, scene: fn(TestClient, TestClient)) {
  with_server(() => {
    cora = log_in("cora")
    expect describe(cora, description) == 201
    scene(cora, new_agent(cora, "ann"))
  })
}

// Returns the reply's status.
pub fn describe(caller: TestClient, description: Str, portal: Str = "homefind") -> Int {
  caller.put("/portals/{portal}", description).status()
}

pub fn log_in(name: Str) -> TestClient {
  as_user(name)
    .with_login(anonymous().post("/login", "name={name}&password={name}+password", :form))
}

// Has the coordinator add an agent, and returns the agent's id.
pub fn add_agent(cora: TestClient, name: Str) -> Text {
  cora.post("/agents", json.object().put("name", name).put("password", "{name} password").finish())
    .text_at("id")
}

pub fn new_agent(cora: TestClient, name: Str) -> TestClient {
  _ = add_agent(cora, name)
  log_in(name)
}

// Returns the new listing's reference.
pub fn add(agent: TestClient, listing: Listing) -> Text {
  agent.post("/listings", json.encode(listing)).text_at("reference")
}

pub fn add_cottage(agent: TestClient) -> Text { add(agent, cottage()) }

// Gives a listing to the agent who has this id.
pub fn assign(caller: TestClient, reference: Str, agent: Str) -> Reply {
  caller.put("/listings/{reference}/agent", json.object().put("agent", agent).finish())
}

pub fn change(agent: TestClient, reference: Str, patch: Str) {
  expect agent.patch("/listings/{reference}", patch).status() == 200
}

// Patches for `change`.
pub const to_sold = `{"status":"sold"}`
pub const to_off_market = `{"status":"off_market"}`
pub const to_hidden = `{"address":{"is_hidden":true}}`
pub const to_uncategorized = `{"category":"land"}`  // The listing is held.

// Stages an export, and returns its path.
pub fn stage(cora: TestClient, portal: Str = "homefind") -> Text {
  number = cora.post("/portals/{portal}/exports", "").int_at("number")
  "/portals/{portal}/exports/{number}"
}

// How a portal's files and responses are written.
pub table Dialect | separator: csv.Separator | delimiter: Str | response_header: Str {
  ours            | ','                      | ","            | "export,reference,result,message"
  casa            | ';'                      | ";"            | "Batch;Ref;Code;Text"
}

// A downloaded export. `rows` leaves out the headings.
pub data File { path: Text, dialect: Dialect, text: Text, rows: List<List<Text>> }

pub fn File.id(self) -> Text { @rows[0][0] }

pub fn File.actions(self) -> Text { @rows.map(row => row[2]).join(" ") }

// Each row's action and reference.
pub fn File.orders(self) -> List<Text> { @rows.map(row => "{row[2]} {row[1]}") }

// Each row from its action on, with its cells joined by "|".
pub fn File.adverts(self) -> List<Text> { @rows.map(row => row[2..].join("|")) }

pub fn download(cora: TestClient, path: Str, dialect: Dialect = :ours) -> File {
  reply = cora.post("{path}/download", "")
  expect reply.status() == 200
  rows = csv.rows(reply.body, dialect.separator) catch _ { panic("the file isn't CSV") }
  File { path, dialect, text: reply.body, rows: copy rows[1..] }
}

pub fn export_file(cora: TestClient, portal: Str = "homefind") -> File {
  download(cora, stage(cora, portal))
}

pub fn casa_export(cora: TestClient) -> File { download(cora, stage(cora), :casa) }

// A response in the file's dialect. Each of `rows` has a reference, a result and a message.
pub fn File.response(self, rows: [Text]) -> Text {
  lines = rows.map(row => "{@id()}{@dialect.delimiter}{row}\n")
  "{@dialect.response_header}\n{lines.join("")}"
}

pub fn respond(cora: TestClient, file: File, rows: [Text]) -> Reply {
  cora.post("{file.path}/response", file.response(rows), :text)
}

// Gives every row of the file the same result, with the message "why".
pub fn respond_to_all(cora: TestClient, file: File, result: Str) -> Reply {
  respond(cora, file, file.rows.map(row => [row[1], result, "why"].join(file.dialect.delimiter)))
}

// The receipt's counts of delivered, undelivered and outdated listings.
pub fn counts(receipt: Reply) -> (Int, Int, Int) {
  (receipt.int_at("delivered"), receipt.int_at("undelivered"), receipt.int_at("outdated"))
}

// What inspection says of each listing: its action, and whether it's parked or delivered.
pub fn standings(cora: TestClient, path: Str) -> List<Text> {
  inspection = json.try_decode<Standings>(cora.get(path).body) else panic("it's an inspection")
  inspection.listings.map(listing => {
    var words = List<Text>()
    if listing.action is some(action) { words.push(action) }
    if listing.is_parked { words.push("parked") }
    if listing.is_delivered { words.push("delivered") }
    words.join(" ")
  })
}

data Standing { action: Text?, is_parked: Bool, is_delivered: Bool }
data Standings is json.Json { listings: List<Standing> }
