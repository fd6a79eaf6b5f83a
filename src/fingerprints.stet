// A fingerprint stands for what a clerk was shown. They send it back to approve a window or to
// issue a statement, which is refused if that has changed since.
import codec
import sha256

// A fingerprint isn't a secret, and only has to tell two views apart. 96 bits of a hash won't match
// by accident, and are short enough to copy.
const kept_bytes = 12

pub fn of(shown: Str) -> Text { codec.hex(sha256.sha256(shown)[..kept_bytes]) }
