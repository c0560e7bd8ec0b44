import ./steps
import ./syntax

fn shape(text: Str) -> Text {
  plan_of(steps.compile(syntax.parse(text))).map(plan => describe(plan)) else "none"
}

fn describe(plan: Plan) -> Text {
  match plan {
    :fields(fields) => "lanes {fields.blocks.map(block => Int(block.lanes))}"
    :items(items) => "{items.size} items"
    :rows(..) => "rows"
    :array(..) => "array"
    :entries(..) => "entries"
    :group(..) => "group"
    :sized_string(..) => "string"
    :several(plans) => plans.map(each => describe(each)).join(", ")
  }
}

test shape {
  ""                                 => ""
  "u8 u16 < u32 i64 u64 u64 > i24"   => "lanes [4, 3]"
  "u64 pad u64 u8 u8 chars[20] u8"   => "lanes [1, 3, 1]"
  "u32 u8 str8 cstr[2]"              => "4 items"
  "u32 n:u8 (u16 i32 u8)[n]"         => "rows"
  "n:u8 u32 (u16 str8)[n]"           => "entries"
  "n:u8 (u16 pad str8)[n]"           => "group"
  "i16[1000]"                        => "array"
  "str8 n:u8 bytes[n] m:u8 u8[m] u8" => "1 items, string, array, lanes [1]"
  "n:u8 cstr u8[n]"                  => "none"
  "n:u8 (m:u8 u8[m])[n]"             => "none"
  "u8 pad u16"                       => "none"
  "n:u8 pad[n]"                      => "none"
  "u8 u8 u8 block8(u8)"              => "none"
}

test "parentheses around a switch of byte order aren't a nested repeat" {
  expect shape("u32 n:u8 (u16 (< str16))[n]") == "entries"
}
