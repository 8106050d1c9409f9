// Stages the most hidden addresses that there can be: a full agency's, and all that are kept from
// deleted listings. It's too slow for the gate. After `stet build`, run it with:
//
//     PROGRAM=tmp/main DATA=$(mktemp -d) PORT=8099 URL=http://127.0.0.1:8099 stet run slow/deleted.stet
import exec
import json { Json }
import web
import ../test/run {
  export_rows, largest_listing, max_listings, open_agency, patch, start, wordiest_address,
}

data Added is Json { reference: Text }

fn main() {
  server = start()
  api = open_agency()
  for number in 0..2 * max_listings {
    reference = api.post_json<Added>("/listings", largest_listing(number)).reference
    patch(api, reference, wordiest_address(number))
    if number < max_listings {
      patch(api, reference, `{"status":"sold"}`)
      _ = api.request("/listings/{reference}", web.Request { method: "DELETE" })
    }
  }

  if export_rows(api, 1).size != max_listings { panic("the export should add every listing") }
  _ = exec.stop(server, :term, 10s)
}
