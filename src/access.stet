// Who a connection belongs to. protocol.stet says which commands each role may send.
import net
import server/auth_throttle
import server/config
import ./rejection { Rejection }

pub type Role = gateway | coordinator

pub type Tokens { gateways: config.Tokens, coordinators: config.Tokens }

pub fn read_tokens() -> Tokens {
  gateways = config.tokens_from_env("GATEWAY_TOKENS")
  coordinators = config.tokens_from_env("COORDINATOR_TOKENS")
  if gateways.overlaps(coordinators) {
    fail config.exit_error(2, "GATEWAY_TOKENS and COORDINATOR_TOKENS can't share a token")
  }

  Tokens { gateways, coordinators }
}

pub fn Tokens.verify(self, socket: net.Conn, role: Role, token: Str) {
  // It only returns if the token is one of that role's own.
  claim if succeeds {
    any auth_throttle.verify_token_text(_, checked, against) returned :valid(_) {
      checked == token
        and identical(against, if role is :gateway { @gateways } else { @coordinators })
    }
  }

  accepted = match role {
    :gateway => @gateways
    :coordinator => @coordinators
  }

  match auth_throttle.verify_token_text(socket, token, accepted) {
    :valid(_) => {}
    :invalid => fail Rejection.bad_login
    :try_later => fail Rejection.retry
  }
}
