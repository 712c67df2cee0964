// Who a client is, and what it may ask for.
import json
import net
import settings
import server/auth_throttle
import server/config
import ./protocol { Request }
import ./rejection { Rejection }

const min_token_size = 16

pub type Role = office | feed | counter

// Only `sign_in` makes one. `name` is the name that goes with the client's token.
pub type Client { pub readonly role: Role, pub readonly name: Text }

pub type Keyring { office: config.Tokens, feeds: config.Tokens, counters: config.Tokens }

pub fn keyring_from_env() -> Keyring {
  office = read_tokens("OFFICE_TOKENS")
  feeds = read_tokens("FEED_TOKENS")
  counters = read_tokens("COUNTER_TOKENS")
  if office.overlaps(feeds) or office.overlaps(counters) or feeds.overlaps(counters) {
    fail config.exit_error(2, "the office, the feeds and the counters can't share a token")
  }

  Keyring { office, feeds, counters }
}

// The library only warns of a short token, and keeps only hashes. So once it has accepted the
// setting, that's read again to measure them.
fn read_tokens(setting: Literal) -> config.Tokens {
  tokens = config.tokens_from_env(setting)
  secret = settings.secret(setting) else panic("the library has just read it")
  if token_sizes(secret.expose()).any(size => size < min_token_size) {
    fail config.invalid(setting, "each token has to be at least {min_token_size} bytes")
  }

  tokens
}

// The library accepts `name:token` pairs, which have no quotes, or a JSON object from tokens to
// names.
fn token_sizes(text: Str) -> List<Int> {
  if json.try_decode<Map<Text, Text>>(text) is some(names) {
    return names.map((token, _) => token.size)
  }

  text.split(',').map(pair => (pair.cut(':').1 else panic("each pair has a token")).size)
}

pub fn Keyring.has_feed(self, name: Str) -> Bool { @feeds.has(name) }

fn Keyring.tokens(self, role: Role) -> read config.Tokens {
  match role {
    :office => @office
    :feed => @feeds
    :counter => @counters
  }
}

// Checks a connection's first line.
pub fn sign_in(keyring: Keyring, socket: net.Conn, line: [u8]) -> Client {
  // A client gets a role only if its token was found valid among that role's own tokens.
  claim if succeeds {
    any auth_throttle.verify_token_text(_, _, tokens) returned :valid(name) {
      name == result.name and match result.role {
        :office => identical(tokens, keyring.office)
        :feed => identical(tokens, keyring.feeds)
        :counter => identical(tokens, keyring.counters)
      }
    }
  }

  text = line.utf8() else fail Rejection.sign_in_first
  ["HELLO", role_name, token] = text.words().list() else fail Rejection.sign_in_first
  role = Role.from_name(role_name) else fail Rejection.sign_in_first
  match auth_throttle.verify_token_text(socket, token, keyring.tokens(role)) {
    :valid(name) => Client { role, name }
    :invalid => fail Rejection.bad_token
    :try_later => fail Rejection.try_later
  }
}

pub fn Client.may(self, request: Request) -> Bool {
  match request {
    :change(_) | :list | :status | :suspects | :trust(_, _) => @role is :office
    :tick(_) => @role is :feed
    :watch(_, _) => @role is :counter | :office
  }
}
