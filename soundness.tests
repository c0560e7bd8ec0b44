import ./steps
import ./syntax

fn steps_of(text: Str) -> List<Step> { steps.compile(syntax.parse(text)).steps }

test "a count has to be in scope, and have a slot" {
  sound = steps_of("n:u8 u8[n]")
  expect check_steps(sound, 0, 1)
  expect not check_steps(sound, 0, 0)
  expect not check_steps(sound[1..], 0, 1)
  expect not check_steps(sound, 1, 2)
}

test "a group's counts go out of scope when it ends" {
  inner = steps_of("n:u8 u8[n]")
  expect check_steps([:group(inner, :fixed(2))], 0, 1)
  expect not check_steps([:group(inner, :fixed(2)), inner[1]], 0, 1)
}
