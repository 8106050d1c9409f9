// The routes by which agents keep their listings.
import format
import json { Json }
import server/http { Created, Reply, Request, Response, SignedIn }
import server/verbs { Verbs }
import ./listing { Listing }
import ./state { database, Property }

pub fn add_routes(edit router: http.Router<Text>) { router.write("POST /listings", create) }

data ListingView is Json { reference: Text, agent: Text, listing: format.Flat<Listing> }

fn view(reference: Str, property: Property) -> ListingView {
  ListingView { reference, agent: property.agent, listing: format.Flat(property.listing) }
}

// The reference goes to portals, so it's generated: an agent might have chosen "12-elm-street".
fn create(caller: SignedIn<Text>, request: Request, new: Listing) -> Response {
  database.write(request, caller, (state, tx) => {
    reference = tx.new_id()
    property = Property { agent: tx.user_id, listing: new }
    state.properties.insert(reference, property)
    Created(view(reference, property)).respond()
  })
}
