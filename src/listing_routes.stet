// The routes by which agents keep their listings.
import error
import format
import json { Json }
import server/http { Created, Reply, Request, Response, SignedIn, Staff }
import server/verbs { Verbs }
import ./access
import ./deletion
import ./listing { Listing }
import ./paging { Paging }
import ./state { database, Property, State }

pub fn add_routes(edit router: http.Router<Text>) {
  // allow(mass-assignment): an Address holds only what its agent chooses.
  router.write("POST /listings", create)
  router.read("GET /listings", list)
  router.read("GET /listings/:reference", show)
  router.write("PATCH /listings/:reference", change)
  router.write("PUT /listings/:reference/agent", assign)
  router.write("DELETE /listings/:reference", delete)
}

data ListingView is Json { reference: Text, agent: Text, listing: format.Flat<Listing> }

fn view(reference: Str, property: Property) -> ListingView {
  ListingView { reference, agent: property.agent, listing: format.Flat(property.listing) }
}

// The reference goes to portals, so it's generated: an agent might have chosen "12-elm-street".
fn create(caller: SignedIn<Text>, request: Request, new: Listing) -> Response {
  database.write(request, caller, (state, tx) => {
    reference = tx.new_id()
    property = Property { agent: tx.user_id, listing: new }
    state.properties.insert(reference, property)
    Created(view(reference, property)).respond()
  })
}

data Listings is Json { listings: List<ListingView>, next: Text? }

fn list(caller: SignedIn<Text>, request: Request, paging: Paging) -> Listings {
  database.read(request, state => page_of_listings(state, caller, paging))
}

fn page_of_listings(state: State, caller: SignedIn<Text>, paging: Paging) -> Listings {
  claim every item in result.listings { access.may_see(caller, state, item.reference) }

  page = state.properties.all().page(paging.from, paging.limit, (reference, property) => {
    if access.looks_after(caller, property) { view(reference, property) } else { none }
  })

  Listings { listings: page.items, next: page.next }
}

fn show(caller: SignedIn<Text>, request: Request, reference: Str) -> ListingView {
  database.read(request, state => view(reference, access.property(state, caller, reference)))
}

// There's no PUT, with which an old copy of a listing could undo a sale or show its address again.
fn change(
  caller: SignedIn<Text>,
  request: Request,
  reference: Str,
  patch: http.Patch<Listing>,
) -> Response {
  database.write(request, caller, (state, _) => {
    var property = access.property(state, caller, reference)

    // allow(mass-assignment): an Address holds only what its agent chooses.
    property.listing = patch.applied_to(property.listing)
    state.properties.put(reference, property)
    http.json_of(200, view(reference, property))
  })
}

data Assignment is Json { agent: Text }

fn assign(coordinator: Staff<Text>, request: Request, reference: Str, to: Assignment) -> Response {
  database.write(request, coordinator, (state, tx) => {
    var property = error.found(state.properties.get(reference))
    is_active = tx.members.get(to.agent) is some(agent) and not agent.disabled
    error.check(is_active, "there's no such agent", code: "unknown_agent")
    tx.withhold_stored_responses(property.agent)
    property.agent = to.agent
    state.properties.put(reference, property)
    http.json_of(200, view(reference, property))
  })
}

fn delete(coordinator: Staff<Text>, request: Request, reference: Str) -> Response {
  database.write(request, coordinator, (state, _) => {
    deletion.remove_listing(edit state, reference)
    http.empty(204)
  })
}
