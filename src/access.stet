// Who a token belongs to. A site is known by its token and not by its address, which a guest
// network may change or share with other hotels.
import net
import server/auth_throttle
import server/config
import ./names { Name }
import ./rejection { Rejection }

pub type Caller = site(Name) | staff

pub type Access { sites: config.Tokens, staff: config.Tokens }

pub fn from_env() -> Access {
  sites = config.tokens_from_env("SITE_TOKENS")
  if sites.names().any(name => Name.of(name) is none) {
    fail config.exit_error(2, "a name in SITE_TOKENS can't be used as a folder's name")
  }

  staff = config.tokens_from_env("STAFF_TOKENS")
  if staff.overlaps(sites) {
    fail config.exit_error(2, "a site and staff have the same token")
  }

  Access { sites, staff }
}

pub fn Access.site_names(self) -> List<Name> {
  Set.of(@sites.names()).keys().sorted().map(name => site_name(name))
}

pub fn Access.identify(self, socket: net.Conn, token: Str) -> Caller {
  if auth_throttle.verify_token_text(socket, token, @sites) is :valid(name) {
    return :site(site_name(name))
  }

  match auth_throttle.verify_token_text(socket, token, @staff) {
    :valid(_) => :staff
    :invalid => fail Rejection.denied
    :try_later => fail Rejection.down
  }
}

fn site_name(name: Str) -> Name {
  Name.of(name) else panic("sites' names are checked at startup")
}
