// Who may see and change a listing. Routes that are only for coordinators take an `http.Staff`.
import error
import server/http { SignedIn }
import ./state { coordinator_role, Property, State }

pub fn looks_after(caller: SignedIn<Text>, property: Property) -> Bool {
  caller.role >= coordinator_role or property.agent == caller.id
}

// Another agent's listing gets 404, as if it didn't exist.
pub fn property(state: State, caller: SignedIn<Text>, reference: Str) -> Property {
  claim if succeeds { caller.role >= coordinator_role or result.agent == caller.id }

  found = error.found(state.properties.get(reference))
  if not looks_after(caller, found) { fail error.not_found() }
  found
}
