const hash = "0123456789abcdef".repeat(4)

test "a name, a colon and 64 lowercase hex characters are accepted" {
  name = each("sha256", "blake3", "sha512-256", "multihash+base58", "a.b_c", "x")
  expect Digest.of("{name}:{hash}") is not none
}

test "a name that's missing or misshapen is refused" {
  name = each("", "SHA256", " sha256", "sha 256", "-a", "a-", "a--b", "a:b", "é", "a\n", "a\0")
  expect Digest.of("{name}:{hash}") is none
}

test "a hash of any other length is refused" {
  expect Digest.of("sha256:" + "a".repeat(each(0, 1, 63, 65, 128))) is none
}

test "one wrong character anywhere in the hash is refused" {
  at = each(0..64)
  wrong = each("A", "F", "g", "`", "/", ":", " ", "\n", "\0")
  expect Digest.of("sha256:{hash[..at]}{wrong}{hash[at + 1..]}") is none
}

test "the colon is needed, and nothing may follow the hash" {
  expect Digest.of(each("", hash, "sha256{hash}", "sha256-{hash}", "sha256:{hash}\n")) is none
}
