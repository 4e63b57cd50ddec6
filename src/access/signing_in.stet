// Turns a request's bearer token into a caller's id and rank.
part of access

data StaffToken is Row { id: Int, role: Role }
data ParentToken is Row { parent_id: Int, expires_at: Moment }

fn ParentToken.holder(self, now: Moment) -> auth.LookupResult<Text> {
  claim (result is :found(_, _)) == (now < @expires_at)

  // It's never taken for another parent's token, or for the staff's.
  claim if result is :found(id, rank) { reach_of(rank, id) == some(:children_of(@parent_id)) }

  // Its rank is too low for any function that takes one of the staff.
  claim if result is :found(_, rank) {
    rank < Therapist.role and rank < Coordinator.role and rank < Admin.role
  }

  if now >= @expires_at { return :unknown }
  :found("{parent_prefix}{@parent_id}", parent_rank)
}

pub fn sign_in(request: http.SignInRequest, admin_token: keys.Key) -> auth.SignIn<Text> {
  proof = auth.verify_key("ADMIN_TOKEN", request.bearer(), admin_token) catch e {
    return auth.key_unavailable(e)
  }

  if proof is not none {
    return auth.by_proof_lookup(proof, _ => :found("{admin_id}", admin_rank))
  }

  auth.by_hash(request.bearer(), hash => {
    if Accounts.whole().find_by_token<StaffToken>("token_hash", hash) is some(staff) {
      return :found("{staff.id}", staff.role.rank)
    }

    token = ParentTokens.whole().find_by_token<ParentToken>("hash", hash) else return :unknown
    token.holder(Clock.now())
  })
}

pub check SignedInParent { pub id: Int }

pub SignedInParent is verbs.Caller<Text> {
  checks = ["parent"]
  fn admit(take by: SignedIn<Text>, _given: (), edit _tx: verbs.NoDatabase) -> SignedInParent {
    if reach_of(by.role, by.id) is some(:children_of(id)) { return SignedInParent { id } }
    fail error.forbidden("this is only for parents")
  }
}
