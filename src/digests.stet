// What counts as a layer's content digest.

const hash_size = 64

pub type Digest = Text
  where is_digest(it), "must be an algorithm name, a colon and 64 lowercase hex characters"

pub fn is_digest(text: Str) -> Bool {
  claim result == is_well_formed(text.bytes)

  colon = text.size - hash_size - 1
  colon >= 0
    and text[colon] == ':'
    and is_algorithm_name(text.bytes[..colon])
    and text.bytes[colon + 1..].all(byte => byte is '0'..='9' | 'a'..='f')
}

// The OCI image format's grammar: lowercase letters and digits, with single separators between
// them.
fn is_algorithm_name(name: [u8]) -> Bool {
  claim result == is_name(name)

  var is_inside_word = false
  for byte in name {
    match byte {
      'a'..='z' | '0'..='9' => is_inside_word = true
      '+' | '.' | '_' | '-' if is_inside_word => is_inside_word = false
      else => return false
    }
  }

  is_inside_word
}

// The rule in the spec's words, for the claims. It shares nothing with the code above.
spec fn is_well_formed(text: [u8]) -> Bool {
  any colon in 0..text.size {
    is_name(text[..colon]) and text[colon] == ':' and is_hash(text[colon + 1..])
  }
}

spec fn is_hash(hash: [u8]) -> Bool {
  hash.size == 64 and every byte in hash { '0' <= byte <= '9' or 'a' <= byte <= 'f' }
}

spec fn is_name(name: [u8]) -> Bool {
  name.size > 0 and is_word_byte(name[name.size - 1]) and every i in 0..name.size {
    is_word_byte(name[i]) or (is_separator(name[i]) and i > 0 and is_word_byte(name[i - 1]))
  }
}

spec fn is_word_byte(byte: u8) -> Bool { 'a' <= byte <= 'z' or '0' <= byte <= '9' }

spec fn is_separator(byte: u8) -> Bool { byte == '+' or byte == '.' or byte == '_' or byte == '-' }
