// Who is calling. Clerks and teams each sign in with a token that the operator gave them.
import net
import server/auth_throttle
import server/config
import ./refusals { Refusal }

pub type Role = clerk | team

pub type Keyring { clerks: config.Tokens, teams: config.Tokens }

pub fn Keyring.from_env() -> Keyring {
  clerks = config.tokens_from_env("CLERK_TOKENS")
  teams = config.tokens_from_env("TEAM_TOKENS")
  if clerks.overlaps(teams) {
    fail config.exit_error(2, "a clerk and a team have the same token")
  }

  Keyring { clerks, teams }
}

// Returns the name of the clerk or the team that has this token.
pub fn Keyring.identify(self, socket: net.Conn, role: Role, token: Str) -> Text {
  claim if succeeds {
    any auth_throttle.verify_token_text(_, given, accepted) returned answer {
      answer == :valid(result)
        and given == token
        and identical(accepted, if role is :clerk { @clerks } else { @teams })
    }
  }

  tokens = match role {
    :clerk => @clerks
    :team => @teams
  }

  match auth_throttle.verify_token_text(socket, token, tokens) {
    :valid(name) => name
    :invalid => fail Refusal { code: :unauthorized, message: "no {role.name} has that token" }
    :try_later => fail Refusal { code: :unavailable, message: "too many wrong tokens" }
  }
}
