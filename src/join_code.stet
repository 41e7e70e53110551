// Keeps strangers from joining a server that was started with a JOIN_CODE.
import error
import settings
import sha256
import server/account
import server/http { Request }

pub type JoinCode { secret: settings.Secret? }

pub fn JoinCode.from_settings() -> JoinCode { JoinCode { secret: settings.secret("JOIN_CODE") } }

// Fails unless the request's `code` is this one, or the server has none.
pub fn JoinCode.check(self, request: Request) {
  claim if @secret is some(secret) {
    succeeds == any account.text_if_sent(read_from, field) returned sent {
      identical(read_from, request)
        and field == "code"
        and sent is some(code)
        and code.bytes == secret.expose().bytes
    }
  } else {
    succeeds
  }

  secret = @secret else return

  // A code that can't be read, or a body that can't, is refused like any other wrong code.
  sent = account.text_if_sent(request, "code") catch _ { none }
  if not (sent is some(code) and sha256.constant_time_eq(code, secret.expose())) {
    fail error.forbidden("you need this server's code to join", code: "wrong_code")
  }
}
