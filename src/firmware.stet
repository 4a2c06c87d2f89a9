// What a device measures, what it should measure, and the comparison of the two.

// A hash of a firmware image, in lower-case hex, so that each digest has only one spelling.
pub type Digest = Text where not it.is_empty() and it.bytes.all(c => c is '0'..='9' | 'a'..='f')

pub data Baseline { name: Text, digest: Digest }

pub table Verdict | word: Str {
  pass            | "pass"
  drift           | "drift"
  unknown_epoch   | "unknown-epoch"
  retired         | "retired"
  revoked         | "revoked"
}

// Reads a digest in either case.
pub fn parse_digest(text: Str) -> Digest? { Digest.of(text.lower_ascii()) }

pub fn compare(measurement: Digest, baseline: Baseline) -> Verdict uses nothing {
  claim (result is :pass) == (measurement == baseline.digest)
  claim result is :pass | :drift

  if measurement == baseline.digest { :pass } else { :drift }
}

test "only the baseline's own digest passes" {
  baseline = Baseline { name: "v1", digest: "a1b2" }
  expect compare("a1b2", baseline) == :pass
  expect compare(each("a1b3", "a1", "a1b20", "0a1b2"), baseline) == :drift
}

test "a digest is hex, in either case" {
  expect parse_digest("A1b2") == "a1b2"
  expect parse_digest(each("", "v1", "a1 ", "é")) is none
}
