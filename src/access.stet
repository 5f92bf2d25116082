// Who a token belongs to. A site is known by its token and not by its address, which a guest
// network may change or share with other hotels.
import net
import server/auth_throttle
import server/config
import ./names { Name }
import ./rejection { Rejection }

pub type Access { sites: config.Tokens }

pub fn from_env() -> Access {
  sites = config.tokens_from_env("SITE_TOKENS")
  if sites.names().any(name => Name.of(name) is none) {
    fail config.exit_error(2, "a name in SITE_TOKENS can't be used as a folder's name")
  }

  Access { sites }
}

pub fn Access.identify(self, socket: net.Conn, token: Str) -> Name {
  match auth_throttle.verify_token_text(socket, token, @sites) {
    :valid(name) => Name.of(name) else panic("the sites' names were checked at startup")
    :invalid => fail Rejection.denied
    :try_later => fail Rejection.down
  }
}
