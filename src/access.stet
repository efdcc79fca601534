// Who may change the history. Tokens are read at startup and can't be taken away while the server
// runs, so a connection has to show its token only once.
import net
import server/auth_throttle
import server/config

// A fact-checker who has shown a valid token. Only `sign_in` can make one.
pub type Checker { pub readonly name: Text }

pub type SignInError = bad_token | too_many_tries

pub fn sign_in(socket: net.Conn, token: Str, tokens: config.Tokens) -> Checker {
  // It succeeds exactly when this very token is found valid, and gives its owner's name.
  claim succeeds == auth_throttle.verify_token_text returned :valid(_)
  claim before auth_throttle.verify_token_text(_, given, known) {
    given == token and identical(known, tokens)
  }

  claim if succeeds { auth_throttle.verify_token_text returned :valid(result.name) }

  match auth_throttle.verify_token_text(socket, token, tokens) {
    :valid(name) => Checker { name }
    :invalid => fail SignInError.bad_token
    :try_later => fail SignInError.too_many_tries
  }
}
