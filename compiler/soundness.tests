import ./compiling
import ./syntax

fn steps_of(text: Str) -> List<Step> { compiling.program_of(syntax.parse(text)).steps }

test "a count has to be in scope, and have a slot" {
  sound = steps_of("n:u8 u8[n]")
  expect verify_steps(sound, 0, 1)
  expect not verify_steps(sound, 0, 0)
  expect not verify_steps(sound[1..], 0, 1)
  expect not verify_steps(sound, 1, 2)
}

test "a group's counts go out of scope when it ends" {
  inner = steps_of("n:u8 u8[n]")
  expect verify_steps([:group(inner, :fixed(2))], 0, 1)
  expect not verify_steps([:group(inner, :fixed(2)), inner[1]], 0, 1)
}

test "what's repeated to a block's end has to take a byte, and may use the block's counts" {
  [head, maybe_empty] = steps_of("n:u8 u8[n]") else panic("expected two steps")
  expect verify_contents(
    Contents { steps: [head], rest: :group([maybe_empty, :terminated_string]) },
    0,
    1,
  )
  expect not verify_contents(
    Contents { steps: [], rest: :group([maybe_empty, :terminated_string]) },
    0,
    1,
  )
  expect not verify_contents(Contents { steps: [head], rest: :group([maybe_empty]) }, 0, 1)
}
