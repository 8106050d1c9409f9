// The routes by which a coordinator describes each portal. Agents may read them.
import error
import json { Json }
import server/http { Request, Response, SignedIn, Staff }
import server/verbs { Verbs }
import ./portal { Portal, PortalName }
import ./state { database }

pub fn add_routes(edit router: http.Router<Text>) {
  router.with(http.Options { max_body: 1 << 20 }, group => {
    // allow(mass-assignment): a Portal holds only what its coordinator chooses.
    group.write("PUT /portals/:portal", save)
  })

  router.read("GET /portals", list)
  router.read("GET /portals/:portal", show)
}

fn save(coordinator: Staff<Text>, request: Request, portal: PortalName, new: Portal) -> Response {
  database.write(request, coordinator, (state, _) => {
    status: u16 = if state.portals.has(portal) { 200 } else { 201 }
    state.portals.put(portal, new)
    http.json_of(status, new)
  })
}

data Portals is Json { portals: List<Text> }

fn list(_: SignedIn<Text>, request: Request) -> Portals {
  database.read(request, state => Portals { portals: state.portals.all().keys() })
}

fn show(_: SignedIn<Text>, request: Request, portal: PortalName) -> Portal {
  database.read(request, state => error.found(state.portals.get(portal)))
}
