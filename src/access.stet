// Who may see and change a listing. Routes that are only for coordinators take an `http.Staff`.
import error
import server/http { SignedIn }
import ./state { coordinator_role, Property, State }

pub spec fn may_see(caller: SignedIn<Text>, state: State, reference: Str) -> Bool {
  state.properties.row(reference) is some(found)
    and (caller.role >= coordinator_role or found.agent == caller.id)
}

pub fn looks_after(caller: SignedIn<Text>, property: Property) -> Bool {
  caller.role >= coordinator_role or property.agent == caller.id
}

// Another agent's listing gets 404, as if it didn't exist.
pub fn property(state: State, caller: SignedIn<Text>, reference: Str) -> Property {
  claim if succeeds { caller.role >= coordinator_role or result.agent == caller.id }
  claim succeeds == may_see(caller, state, reference)

  found = error.found(state.properties.get(reference))
  if not looks_after(caller, found) { fail error.not_found() }
  found
}

type Outcome = found(Property) | refused(error.Error)

fn outcome(state: State, caller: SignedIn<Text>, reference: Str) -> Outcome {
  :found(property(state, caller, reference) catch e { return :refused(e) })
}

// Proves that whatever an agent asks for, the answer or the refusal is the same as if another
// agent's listing didn't exist. Nothing calls this.
pub fn hides_others(
  edit state: State,
  caller: SignedIn<Text>,
  asked: Str,
  other: Str,
) -> ProofOnly<Bool> fails nothing {
  claim result

  agent = state.properties.get(other)?.agent else return proof_only(true)
  if caller.role >= coordinator_role or agent == caller.id { return proof_only(true) }
  before = outcome(state, caller, asked)
  state.properties.remove(other)
  after = outcome(state, caller, asked)
  proof_only(identical(before, after))
}
