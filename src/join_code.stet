// The operator's JOIN_CODE, which closes sign-up to anyone who hasn't been given it.
import settings { Secret }
import sha256
import system

// It has no secret if anyone may join.
pub type JoinCode { secret: Secret? }

pub fn from_settings() -> JoinCode {
  // std/settings takes an empty variable for one that isn't set, which would let anyone join.
  is_set = Env.names().has("JOIN_CODE")
  secret = settings.secret("JOIN_CODE")
  size = if secret is some(code) { code.expose().exact_bytes().size } else { 0 }
  if is_set and size < 16 {
    fail settings.invalid("JOIN_CODE", "must be at least 16 bytes")
  }

  JoinCode { secret }
}

// The time that this takes doesn't show how much of a guess was right.
pub fn JoinCode.admits(self, sent: Str?) -> Bool {
  claim result
    == if @secret is some(code) {
      sent is some(text) and text.bytes == code.expose().exact_bytes()
    } else {
      true
    }

  secret = @secret else return true
  sha256.constant_time_eq(secret.expose().exact_bytes(), sent else return false)
}
