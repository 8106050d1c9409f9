// The routes by which a coordinator runs an export, and agents inspect it.
import error
import json { Json }
import server/http { Created, Reply, Request, Response, SignedIn, Staff }
import server/verbs { Verbs }
import ./download
import ./inspection { Inspected }
import ./old_data
import ./paging { Paging }
import ./portal { PortalName }
import ./response
import ./staging
import ./staleness
import ./state { database, Export, State }

// For the routes that go through every listing, as inspecting does for old data. The memory is
// for the phrases of 10,000 hidden addresses, half of them deleted, that each have as many as fit.
const whole_agency = http.Options { cpu: 5s, time_limit: 120s, memory: 2 << 30 }

pub fn add_routes(edit router: http.Router<Text>) {
  router.read("GET /portals/:portal/exports", list)
  router.with(whole_agency, group => {
    group.read("GET /portals/:portal/exports/:number", inspect)
    group.write("POST /portals/:portal/exports", stage)
    group.write("POST /portals/:portal/exports/:number/download", download_file)
    group.with(http.Options { max_body: 8 << 20 }, uploads => {
      uploads.write("POST /portals/:portal/exports/:number/response", upload_response)
    })
  })
}

data ExportView is Json { number: Int, id: Text, staged_at: Moment, downloaded_at: Moment? }

fn view(number: Int, batch: Export) -> ExportView {
  ExportView {
    number,
    id: batch.id,
    staged_at: batch.staged_at,
    downloaded_at: batch.downloaded_at,
  }
}

fn stage(coordinator: Staff<Text>, request: Request, portal: PortalName) -> Response {
  claim before staging.save(_, saved, _, _) { staging.draft returned saved }

  draft = database.read(request, state => staging.draft(state, portal))
  database.write(request, coordinator, (state, tx) => {
    staged = staging.save(edit state, draft, tx.new_id(), tx.now)
    Created(view(draft.number, staged)).respond()
  })
}

data Exports is Json { exports: List<ExportView>, next: Text? }

fn list(_: SignedIn<Text>, request: Request, portal: PortalName, paging: Paging) -> Exports {
  database.read(request, state => {
    if not state.portals.has(portal) { fail error.not_found() }
    newest_first = state.exports.all().under(portal).reversed()
    page = newest_first.page(paging.from, paging.limit, ((_, number), batch) => view(number, batch))
    Exports { exports: page.items, next: page.next }
  })
}

data Inspection is Json { is_stale: Bool, listings: List<Inspected>, next: Text? }

fn inspect(
  caller: SignedIn<Text>,
  request: Request,
  portal: PortalName,
  number: Int,
  paging: Paging,
) -> Inspection {
  claim if succeeds and not result.is_stale { old_data.is_underscreened returned false }
  claim if succeeds and not result.is_stale { old_data.misses_uncounted_edit returned false }

  database.read(request, state => {
    batch = state.current_export(portal, number)
    is_stale = staleness.reason(state, portal, batch) is not none
    page = inspection.page(state, caller, portal, number, paging)
    Inspection { is_stale, listings: page.items, next: page.next }
  })
}

// This doesn't use `database.write`, which would replay a stored file for a repeated idempotency
// key, even after an address in it had been hidden. It's safe to repeat without one.
fn download_file(
  coordinator: Staff<Text>,
  request: Request,
  portal: PortalName,
  number: Int,
) -> Response {
  claim before download.mark_sent(_, sent_to, sent, _) {
    download.check_fresh(portal: sent_to, number: sent) returned _
  }

  // A file is only written once its rows are on record.
  claim before download.file(_, sent_to, sent) {
    download.mark_sent(portal: sent_to, number: sent) returned _
  }

  database.read(request, state => download.check_fresh(state, portal, number))
  database.change(
    coordinator,
    (state, tx) => download.mark_sent(edit state, portal, number, tx.now),
  )
  file = database.read(request, state => download.file(state, portal, number))
  http.bytes(200, "text/csv; charset=utf-8", file.into_bytes())
    .as_attachment("{portal}-{number}.csv")
}

fn upload_response(
  coordinator: Staff<Text>,
  request: Request,
  portal: PortalName,
  number: Int,
  body: http.Body,
) -> Response {
  format = database.read(request, state => error.found(state.portals.get(portal)).response_format())
  upload = request.compute(() => response.parse(body.bytes, format))
  database.write(request, coordinator, (state, _) => {
    http.json_of(200, response.record(edit state, portal, number, upload))
  })
}
