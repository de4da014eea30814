// A design as text that can go after the # of an address.
import codec
import json
import ./design { Design }
import ./ornament { longest_name }

pub fn encode(shared: Design) -> Text { codec.base64_url(json.encode(shared)) }

pub fn decode(text: Str) -> Design? {
  // Names are the only part of a design that its type doesn't limit.
  claim if result is some(shared) {
    every ornament in shared.ornaments { ornament.name.char_count() <= 20 }
  }

  bytes = try codec.from_base64_exact(text, codec.base64_url_safe)
  var opened = try json.try_decode<Design>(try bytes.utf8())
  for edit ornament in opened.ornaments {
    ornament.name = copy ornament.name.first_chars(longest_name)
  }

  opened
}

test "a link gives back its design, with the first 20 code points of each name" (
  shared: Design,
  ending: Text,
) {
  var sent = copy shared, opened = copy shared
  for at, edit ornament in sent.ornaments {
    ornament.name.add("{ending}W❄e\u{301}🎄".repeat(at))
    opened.ornaments[at].name.clear()
    for count, letter in ornament.name.char_list() {
      if count < 20 { opened.ornaments[at].name.push_char(letter) }
    }
  }

  expect decode(encode(sent)) == opened
}

test "an ornament in a link goes either way, and is switched on, unless the link says otherwise" {
  text =
    `{"melody":[0,0,0,0,0,0],"ornaments":[{"name":"","pattern":{"kind":"leap"},"drawing":[2]}]}`
  opened = decode(codec.base64_url(text))?.ornaments.first() else panic("It was refused.")
  expect opened.pattern.direction == :either and opened.is_on
  expect opened.range.value.first == 1 and opened.range.value.last is none
}

// The proofs take a design's limits for granted, so a link mustn't get round them.
test "a link is refused if any part of it is out of range" {
  valid = `{"melody":[0,0,0,0,0,8],"division":128,"slow_note":15,"swing":true,"ornaments":[`
    + `{"name":"","pattern":{"kind":"step"},"first":2,"last":3,"drawing":[6,null,0,0,0]}]}`
  expect decode(codec.base64_url(valid)) is not none
  (good, bad) = each(
    (",8]", ",9]"),
    (",8]", "]"),
    ("128", "0"),
    ("128", "7"),
    ("15", "0"),
    ("[6,", "[7,"),
    ("[6,", "[6,6,"),
    ("6,null,0,0,0", ""),
    (`"first":2`, `"first":4`),
    (`"first":2`, `"first":0`),
    (`"last":3`, `"last":9`),
    (`"first":2,"last":3`, `"first":9`),
    (`"first":2,"last":3`, `"last":0`),
    ("true", "7"),
    ("true", "1"),
    ("true", "0"),
    ("true", "null"),
    ("true", `"true"`),
  )
  expect decode(codec.base64_url(valid.replace(good, bad))) is none
}
