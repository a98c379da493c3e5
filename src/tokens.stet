// Tokens, which the administrator issues to members, and signing in with them.
import codec
import error
import json { Json }
import keys
import server/auth

import server/http { Created, Reply, Request, Response, Staff }
import server/verbs { Verbs }
import ./expiry
import ./pages { Page, PageQuery }
import ./state { MemberName, Token, admin_role, database, member_role }

pub fn add_routes(edit router: http.Router<Text>) {
  router.write("POST /tokens", issue)
  router.read("GET /tokens", list)
  router.write("DELETE /tokens/:id", revoke)
}

// A member's caller id is the id of their token, since it's tokens that are watched and frozen.
pub fn sign_in(admin_key: keys.Key, request: http.SignInRequest) -> auth.SignIn<Text> {
  verified = auth.verify_key("ADMIN_TOKEN", request.bearer(), admin_key) catch e {
    return auth.key_unavailable(e)
  }

  if verified is not none { return auth.by_proof(verified, admin_role) }

  auth.by_hash(request.bearer(), hash => {
    (id, token) =
      database.state().tokens.find(it => it.secret_hash, codec.hex(hash)) else return :unknown
    if token.is_revoked { :unknown } else { :found(id, member_role) }
  })
}

data TokenView { id: Text, member: Text, is_revoked: Bool, open_incident: Text? }
TokenView is Json { writes_null = true }

fn view(id: Str, token: Token) -> TokenView {
  TokenView {
    id,
    member: token.member,
    is_revoked: token.is_revoked,
    open_incident: token.open_incident(),
  }
}

data NewToken is Json { member: MemberName }

fn issue(admin: Staff<Text>, request: Request, new: NewToken) -> Response {
  secret = auth.new_token()
  secret_hash = codec.hex(secret.hash)
  response = database.write(request, admin, (state, tx) => {
    id = tx.new_id()
    token = Token { member: new.member, secret_hash, next_sweep: tx.now + expiry.sweep_interval }
    state.tokens.insert(id, token)
    Created(view(id, token)).respond()
  })

  response.with_token("token", secret)
}

fn list(_: Staff<Text>, request: Request, query: PageQuery) -> Page<TokenView> {
  database.read(request, state => {
    page = state.tokens.all().page(query.cursor, query.limit, (id, token) => view(id, token))
    Page { items: page.items, next: page.next }
  })
}

// The row stays, so that what the token did can still be looked into and reversed.
fn revoke(admin: Staff<Text>, request: Request, id: Str) -> Response {
  database.write(request, admin, (state, tx) => {
    tx.allow_when_full()
    if not state.tokens.update(id, token => { token.is_revoked = true }) { fail error.not_found() }
    http.empty(204)
  })
}
