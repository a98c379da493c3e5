// Tokens, which the administrator issues to members, and signing in with them.
import codec
import json { Json }
import keys
import server/auth

import server/http { Created, Reply, Request, Response, Staff }
import server/verbs { Verbs }
import ./state { MemberName, Token, admin_role, database, member_role }

pub fn add_routes(edit router: http.Router<Text>) { router.write("POST /tokens", issue) }

// A member's caller id is the id of their token, since it's tokens that are watched and frozen.
pub fn sign_in(admin_key: keys.Key, request: http.SignInRequest) -> auth.SignIn<Text> {
  verified = auth.verify_key("ADMIN_TOKEN", request.bearer(), admin_key) catch e {
    return auth.key_unavailable(e)
  }

  if verified is not none { return auth.by_proof(verified, admin_role) }

  auth.by_hash(request.bearer(), hash => {
    (id, _) =
      database.state().tokens.find(it => it.secret_hash, codec.hex(hash)) else return :unknown
    :found(id, member_role)
  })
}

data TokenView is Json { id: Text, member: Text }

fn view(id: Str, token: Token) -> TokenView { TokenView { id, member: token.member } }

data NewToken is Json { member: MemberName }

fn issue(admin: Staff<Text>, request: Request, new: NewToken) -> Response {
  secret = auth.new_token()
  token = Token { member: new.member, secret_hash: codec.hex(secret.hash) }
  response = database.write(request, admin, (state, tx) => {
    id = tx.new_id()
    state.tokens.insert(id, token)
    Created(view(id, token)).respond()
  })

  response.with_token("token", secret)
}
