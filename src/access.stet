// Who a connection belongs to. protocol.stet says which commands each role may send.
import json
import net
import settings
import server/auth_throttle
import server/config
import ./rejection { Rejection }

// Guesses from a local address, such as a tunnel's, aren't slowed down.
const min_token_size = 16

pub type Role = gateway | coordinator

pub type Tokens { gateways: config.Tokens, coordinators: config.Tokens }

pub fn read_tokens() -> Tokens {
  gateways = read_role_tokens("GATEWAY_TOKENS")
  coordinators = read_role_tokens("COORDINATOR_TOKENS")
  if gateways.overlaps(coordinators) {
    fail config.exit_error(2, "GATEWAY_TOKENS and COORDINATOR_TOKENS can't share a token")
  }

  Tokens { gateways, coordinators }
}

// The library only warns of a short token, and keeps only hashes. So the tokens are measured in the
// variable's own text.
fn read_role_tokens(variable: Literal) -> config.Tokens {
  if settings.secret(variable) is some(list) and not lists_only_long_tokens(list.expose()) {
    fail config.invalid(
      variable,
      "it has to be name:token pairs, with at least {min_token_size} bytes in each token",
    )
  }

  config.tokens_from_env(variable)
}

// The library takes name:token pairs, or a JSON object whose keys are the tokens. A list that can't
// be read as either doesn't pass.
fn lists_only_long_tokens(list: Str) -> Bool {
  if list.trim_start().starts_with("\{") {
    object = json.parse(list) catch _ { return false }
    members = object.root().as_object() else return false
    return members.list().all(member => member.name.size >= min_token_size)
  }

  list.split(',').all(pair => pair.cut(':').1 is some(token) and token.size >= min_token_size)
}

pub fn Tokens.verify(self, socket: net.Conn, role: Role, token: Str) {
  // It only returns if the token is one of that role's own.
  claim if succeeds {
    any auth_throttle.verify_token_text(_, checked, against) returned :valid(_) {
      checked == token
        and identical(against, if role is :gateway { @gateways } else { @coordinators })
    }
  }

  accepted = match role {
    :gateway => @gateways
    :coordinator => @coordinators
  }

  match auth_throttle.verify_token_text(socket, token, accepted) {
    :valid(_) => {}
    :invalid => fail Rejection.bad_login
    :try_later => fail Rejection.retry
  }
}
