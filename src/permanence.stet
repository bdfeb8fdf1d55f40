// A client's or a purpose's name is permanent once a grant or a withdrawal is saved under it. If it
// were renamed, what the customer said would no longer be found.
import ./actions
import ./names { ClientId, Purpose }
import ./policy { Client, Policies }
import ./protocol { Request }
import ./state { CustomerKey, State }

pub type MissingName = client(ClientId) | purpose(client: ClientId, purpose: Purpose)

// The policies have the client of every saved grant and withdrawal, and any purpose that it names.
pub spec fn has_every_name(policies: Policies, state: State) -> Bool {
  every key: CustomerKey {
    every said in state.saved_customer(key).consent {
      match said {
        :grant(purpose, _) => has_name(policies, key.0, purpose)
        :withdrawal(scope, _) => has_name(policies, key.0, scope)
      }
    }
  }
}

spec fn has_name(policies: Policies, client: ClientId, scope: Purpose?) -> Bool {
  policies.get(client) is some(policy)
    and (scope is not some(purpose) or policy.purposes.has(purpose))
}

// This reads every customer's record, so it's only for startup.
pub fn missing_names(policies: Policies, state: State) -> Set<MissingName> {
  claim result.is_empty() == has_every_name(policies, state)

  var missing = Set<MissingName>()
  saved = state.names_in_consent()
  for (client, scope) in saved {
    invariant missing.is_empty()
      == every name in saved { _rest.has(name) or has_name(policies, name.0, name.1) }

    policy = policies.get(client)
    if policy is none { missing.add(:client(client)) }
    if scope is some(purpose) and policy?.purposes.has(purpose) != true {
      missing.add(:purpose(client, purpose))
    }
  }

  missing
}

// Nothing calls this. It proves that one check at startup is enough.
pub fn no_request_adds_a_missing_name(
  policies: Policies,
  edit state: State,
  client: Client,
  request: Request,
  now: Moment,
) {
  proved require policies.get(client.id) is some(policy) and identical(policy, client.policy)
  proved require has_every_name(policies, state)
  claim has_every_name(policies, state)

  _ = actions.apply_once(edit state, client, request, now)
}
