// A design as text that can go after the # of an address.
import codec
import json
import ./design { Design }

pub fn encode(shared: Design) -> Text { codec.base64_url(json.encode(shared)) }

pub fn decode(text: Str) -> Design? {
  bytes = try codec.from_base64_exact(text, codec.base64_url_safe)
  json.try_decode<Design>(try bytes.utf8())
}

test "a link gives back its design" (shared: Design) { expect decode(encode(shared)) == shared }
