// The code that a sign-up has to give, if whoever runs the service has set one.
import error
import settings { Secret }
import sha256
import server/account
import server/http { Request }

const min_characters = 16

// With no `secret`, anyone may join.
pub type JoinCode { secret: Secret? }

// Fails if JOIN_CODE is set, but is too short.
pub fn from_settings() -> JoinCode {
  secret = settings.secret("JOIN_CODE")

  // `settings` takes an empty variable to be unset, which here would leave sign-up open by mistake.
  is_too_short = match secret {
    some(code) => code.expose().char_count() < min_characters
    none => Env.names().has("JOIN_CODE")
  }

  if is_too_short {
    fail settings.invalid("JOIN_CODE", "must have at least {min_characters} characters")
  }

  JoinCode { secret }
}

// Fails with 403 if a code is set, and the request's body doesn't have it.
pub fn check(request: Request) {
  claim if succeeds { JoinCode.admits returned true }

  sent = account.text_if_sent(request, "code") catch _ { none }  // An unreadable body has no code.
  if not settings.Given<JoinCode>.get().admits(sent) {
    fail error.forbidden("the join code is missing or wrong", code: "wrong_code")
  }
}

fn JoinCode.admits(self, sent: Str?) -> Bool {
  claim if @secret is none { result }
  claim if @secret is some(code) { result == (sent?.bytes == code.expose().bytes) }

  code = @secret else return true
  sent is some(text) and sha256.constant_time_eq(text, code.expose())
}
