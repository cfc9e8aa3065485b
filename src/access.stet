// Who is calling, and what they may reach.
import server/auth
import server/config
import server/http

pub const analyst_role = 1

// Analysts work for the unit, and may see and manage every study.
pub type Analyst = http.Staff<Text>

pub fn sign_in(analysts: config.Tokens, request: http.SignInRequest) -> auth.SignIn<Text> {
  auth.by_proof(auth.verify_token(request.bearer(), analysts), analyst_role)
}
