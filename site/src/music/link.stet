// A design as text that can go after the # of an address.
import codec
import json
import ./design { Design }

pub fn encode(shared: Design) -> Text { codec.base64_url(json.encode(shared)) }

pub fn decode(text: Str) -> Design? {
  bytes = try codec.from_base64_exact(text, codec.base64_url_safe)
  json.try_decode<Design>(try bytes.utf8())
}

test "a link gives back its design" (shared: Design) { expect decode(encode(shared)) == shared }

// The proofs take a design's limits for granted, so a link mustn't get round them.
test "a link is refused if any part of it is out of range" {
  valid = `{"melody":[0,0,0,0,0,8],"division":128,"slow_note":15,"ornaments":[`
    + `{"name":"","pattern":{"kind":"step"},"drawing":[6,null,0,0,0]}]}`
  expect decode(codec.base64_url(valid)) is not none
  (good, bad) = each(
    (",8]", ",9]"),
    (",8]", "]"),
    ("128", "0"),
    ("128", "7"),
    ("15", "0"),
    ("[6,", "[7,"),
    ("[6,", "[6,6,"),
    ("6,null,0,0,0", ""),
  )
  expect decode(codec.base64_url(valid.replace(good, bad))) is none
}
