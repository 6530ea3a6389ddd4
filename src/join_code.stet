// The code that keeps strangers from joining, which the operator sets in JOIN_CODE.
import settings
import sha256

// Without a secret, anyone may join.
pub type JoinCode { secret: settings.Secret? }

pub fn JoinCode.from_settings() -> JoinCode {
  secret = settings.secret("JOIN_CODE")

  // To `settings`, an empty variable is an unset one, even in `settings.has`.
  if secret is none and Env.names().has("JOIN_CODE") {
    fail settings.invalid("JOIN_CODE", "is empty: give it a code, or unset it to let anyone join")
  }

  JoinCode { secret }
}

pub fn JoinCode.is_set(self) -> Bool { @secret is not none }

pub fn JoinCode.admits(self, offered: Str?) -> Bool {
  claim result
    == (@secret is none
      or (@secret is some(code) and offered is some(text) and text.bytes == code.expose().bytes))

  secret = @secret else return true
  offered is some(text) and sha256.constant_time_eq(text.bytes, secret.expose().bytes)
}
