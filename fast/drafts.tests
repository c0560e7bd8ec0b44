test "a string of any length is copied whole, with only zeros around it" {
  for size in 0..=130 {
    string = List.filled_by(size, i => u8(i + 1))
    for at in [0, 5, draft_room - size] {
      expected =
        List.filled(at, u8(0)) + string + List.filled(draft_room + draft_margin - at - size, u8(0))
      var short = new_draft(), long = new_draft()
      put_short(edit short, at, string)
      put_long(edit long, at, string)
      expect short[..] == expected and long[..] == expected
    }
  }
}

test "a draft of any size is copied out" {
  var draft = new_draft()
  for i, edit byte in draft { byte = u8(i % 251) }
  for size in 0..=draft_room {
    var output = List.filled(size, u8(0xff))
    copy_out(draft, edit output)
    expect output == draft[..size]
  }
}
