// A digest names the answer to a question, so that a repeat can find it. It's the version of the
// rules and the question's SHA-256, as in `5:9f86…`. Digests are saved, so that form has to stay.
import codec
import sha256

// Raise this when a question's answer changes, so that a repeat isn't given the old one.
const rules_version = 5

// The digest of a question's checked JSON.
pub fn of(question: Str) -> Text { under_rules(rules_version, question) }

// The digest that a release with this version of the rules gave it.
pub fn under_rules(version: Int, question: Str) -> Text {
  "{version}:{codec.hex(sha256.sha256(question))}"
}

// Whether a digest was made under today's rules.
pub fn is_current(digest: Str) -> Bool { digest.starts_with("{rules_version}:") }

// The digest to save a new answer under, for the submission `id` that was sent with `digest`. One
// that was sent before the rules changed mustn't replace an answer under the old ones, so it gets a
// digest of its own, which ends in its id.
pub fn for_new_answer(digest: Str, id: Str) -> Text {
  if is_current(digest) { digest } else { "{digest}:{id}" }
}

expect under_rules(5, "test")
  == "5:9f86d081884c7d659a2feaa0c55ad015a3bf4f1b2b0b822cd15d6c15b0f00a08"

expect is_current(of("test")) and not is_current(under_rules(rules_version * 10, "test"))
expect for_new_answer(of("test"), "7") == of("test") and for_new_answer("4:9f86", "7") == "4:9f86:7"
