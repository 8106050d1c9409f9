// Runs the built server, for what a simulation can't show: real sockets and files, and real sizes.
// It starts in an empty folder, with the program's path in PROGRAM and its address in URL.
import csv
import exec
import json { Json }
import random
import settings
import unix
import web

pub const max_listings = 5_000

data Session is Json { token: Text }
data Receipt is Json { delivered: Int, undelivered: Int, unknown_results: List<Text> }

// Starts the server, and waits until it says that it's ready.
pub fn start() -> exec.Child {
  program = settings.program("PROGRAM") else panic("PROGRAM isn't set")
  options = exec.Start {
    output: :pipe,
    overrides: exec.any_environment(),
    settings: [
      exec.EnvVar { name: "COORDINATOR_NAME", value: "cora" },
      exec.EnvVar { name: "COORDINATOR_PASSWORD", value: "a long password" },
    ],
  }

  :started(server) = exec.start(program, options) else panic("the server didn't start")
  if Exec.stream(server, :output)?.next() is none { panic("the server didn't start") }
  server
}

// 57 short numbered parts, each of which adds three phrases to those that are screened.
fn address_parts(seed: Int) -> Text {
  var rng = random.new(seed)
  var parts = List<Text>()
  for _ in 0..57 {
    letters = [0, 1].map(_ => "bcdfgjkqvwxz"[rng.below(12)])
    parts.push("{rng.below(10)} {Char(letters[0])}{Char(letters[1])}")
  }

  parts.join(",")
}

// A change to the address with the most phrases, since each part is read two ways and in two forms.
// It clears the description, which would only slow the script.
pub fn wordiest_address(seed: Int) -> Text {
  var rng = random.new(seed)
  lines = [0, 1].map(_ => List.filled_by(43, _ => "{rng.below(10)}/{rng.below(10)} ne").join(","))
  address = json.object().put("house", lines[0]).put("street", lines[1])
  json.object().object("address", address).put("description", List<Text>()).finish()
}

// Every text is as long as it may be, and has accents, which are slower to screen.
pub fn largest_listing(number: Int) -> Text {
  sentence = json.object()
    .put("text", "A café is 12 m up the hill. ".repeat(3).first_bytes(80))
    .put("is_optional", true)
    .finish()

  line = "é ".repeat(100)
  address = json.object()
    .put("house", "{address_parts(number)},{number}")
    .put("street", "Elm Street,{address_parts(max_listings + number)}")
    .put("locality", line)
    .put("postcode", line)
    .put("is_hidden", true)

  head = json.object()
    .put("category", "residential/house")
    .put("title", line)
    .put("energy_rating", line)
    .put("price", 250_000)
    .object("address", address)
    .finish()

  head.trim_suffix("}") + `,"description":[` + List.filled(100, sentence).join(",") + "]}"
}

fn portal(formats: Str) -> Text {
  fields = [
    "category", "title", "description", "street_address", "locality", "postcode", "energy_rating",
  ]
  columns = fields.map(field => {
    json.object().put("heading", field).put("field", field).put("max_length", 4_000).finish()
  })

  var categories = json.object().put("residential", "X".repeat(300))
  for i in 1..500 {
    categories = categories.put("residential/{i}", "X".repeat(300))
  }

  `{"categories":` + categories.finish() + `,"columns":[` + columns.join(",") + "]{formats}}"
}

fn describe_portal(api: web.Client, formats: Str = "") {
  _ = api.request("/portals/homefind", web.Request {
    method: "PUT",
    body: :bytes("application/json", portal(formats)),
  })
}

// Uploads as many rows as fit, with an unknown word in each, to a portal that has the most words.
// They refuse all but the first listing, which is left to a closing row.
fn answer_in_own_words(api: web.Client, number: Int, rows: [List<Text>]) {
  var results = json.object().put("done", "rest_accepted")
  for i in 1..500 { results = results.put("{"É".repeat(148)}{i}", "accepted") }
  describe_portal(api, `,"response":{"delimiter":"|","results":` + results.finish() + "}")

  var response = "export|reference|result|message\n{rows[0][0]}||done|\n", count = 0
  while response.size < (8 << 20) - 200 {
    row = rows[1 + count % (rows.size - 1)]
    response.add("{row[0]}|{row[1]}|É{count}|x\n")
    count += 1
  }

  reply = timed_post(api, "/portals/homefind/exports/{number}/response", response)
  receipt = json.decode<Receipt>(reply)
  if receipt.delivered != 1 or receipt.undelivered != rows.size - 1 {
    panic("the closing row should deliver just the first listing")
  }

  if receipt.unknown_results.size != 20 { panic("20 unknown words should be reported") }
}

fn timed_post(api: web.Client, path: Url, body: Str) -> Text {
  began = Clock.monotonic()
  request = web.Request {
    method: "POST",
    body: :bytes("text/csv", body),
    timeout: 120s,
    max_body: 100 << 20,
  }

  reply = api.request(path, request)
  Console.print("POST {Str(path)} took {Clock.monotonic() - began}")
  reply.body.utf8() else panic("the reply isn't text")
}

// Stages and downloads an export, and returns the rows after its headings.
pub fn export_rows(api: web.Client, number: Int) -> List<List<Text>> {
  _ = timed_post(api, "/portals/homefind/exports", "")
  file = timed_post(api, "/portals/homefind/exports/{number}/download", "")
  if file.contains("Elm") { panic("a hidden address was exported") }
  copy csv.rows(file, ',')[1..]
}

fn reject_all(api: web.Client, number: Int, rows: [List<Text>]) {
  response = "export,reference,result\n" + rows.map(row => "{row[0]},{row[1]},rejected\n").join("")
  _ = timed_post(api, "/portals/homefind/exports/{number}/response", response)
}

pub fn patch(api: web.Client, reference: Str, body: Str) {
  _ = api.request("/listings/{reference}", web.Request {
    method: "PATCH",
    body: :bytes("application/json", body),
  })
}

// Logs in as the coordinator, and describes the portal.
pub fn open_agency() -> web.Client {
  url = settings.url("URL") else panic("URL isn't set")
  var api = web.Client { site: web.site(url) }
  token = api.post_json<Session>("/login", `{"name":"cora","password":"a long password"}`).token
  api.auth = web.bearer_from_secret(copy token, url)
  describe_portal(api)
  api
}

fn main() {
  var server = start()
  api = open_agency()
  for number in 0..max_listings {
    _ = api.post("/listings", :bytes("application/json", largest_listing(number)))
  }

  rows = export_rows(api, 1)
  if rows.size != max_listings { panic("the first export should add every listing") }

  var response = "export,reference,result,message\n"
  for at, row in rows {
    result = if at == 0 { "accepted" } else { "rejected" }
    response.add("{row[0]},{row[1]},{result},{"x".repeat(1_500)}\n")
  }

  _ = timed_post(api, "/portals/homefind/exports/1/response", response)

  // The response is really on the disk.
  _ = exec.stop(server, :kill, 0s)
  server = start()
  left = export_rows(api, 2)
  if left.size != max_listings - 1 { panic("only the accepted row should be gone") }
  answer_in_own_words(api, 2, left)

  for at, row in rows { patch(api, row[1], wordiest_address(at)) }

  describe_portal(api, `,"resends_rejected":false`)
  changed = export_rows(api, 3)
  if changed.size != max_listings { panic("every advert should have changed") }

  reject_all(api, 3, changed)
  if export_rows(api, 4).size != max_listings {
    panic("no hidden listing's change should be parked")
  }

  for row in rows { patch(api, row[1], `{"address":{"is_hidden":false}}`) }
  shown = export_rows(api, 5)
  if shown.size != max_listings { panic("every address should be shown") }
  reject_all(api, 5, shown)
  if not export_rows(api, 6).is_empty() { panic("every rejected row should be parked") }

  // On Windows, :term is a kill.
  stopped = exec.stop(server, :term, 10s)
  if stopped is not :exited(0) and Process.system() is not :windows {
    panic("the server didn't stop cleanly")
  }
}
