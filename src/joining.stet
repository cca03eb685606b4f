// Who may join: anyone, or only those who send the code that's in the setting JOIN_CODE.
import error
import settings
import sha256
import server/account
import server/http { Request }

const min_code_characters = 16

// Only the code's hash is kept, so that no reply or log can show it.
pub type Policy { code_hash: [u8; 32]? }

pub fn Policy.from_settings() -> Policy {
  claim if succeeds and result.code_hash is none {
    any Env.names() returned names { not names.has("JOIN_CODE") }
  }

  match settings.secret("JOIN_CODE") {
    some(code) => if code.expose().char_count() >= min_code_characters {
      return Policy { code_hash: sha256.sha256(code.expose()) }
    }

    // `settings` takes an empty variable for one that isn't set, which mustn't open joining.
    none => if not Env.names().has("JOIN_CODE") { return Policy { code_hash: none } }
  }

  fail settings.invalid("JOIN_CODE", "must have at least {min_code_characters} characters")
}

pub fn Policy.check(self, request: Request) {
  claim if @code_hash is none { succeeds }
  claim if succeeds and @code_hash is some(hash) {
    any account.text_in(_, _) returned sent { sha256.sha256(sent) == hash }
  }

  hash = @code_hash else return
  wrong_code = error.forbidden("joining needs the right code", code: "wrong_code")

  // This fails if the body has no text in that field.
  sent = account.text_in(request, "code") catch _ { fail wrong_code }
  if not sha256.constant_time_eq(sha256.sha256(sent), hash) { fail wrong_code }
}
