fn mistake(text: Str) -> Text {
  _ = parse(text) catch e { return "{e.offset}: {e.message}" }
  "none"
}

test mistake {
  ""              => "none"
  " <u8>u16\n\t " => "none"
  "u8 u12"        => "3: 'u12' isn't a type of field"
  "u8u8"          => "0: 'u8u8' isn't a type of field"
  "u8, u8"        => "2: expected a field"
  "u8 é"          => "3: expected a field"
}
