import ./endings { EndingCounts }
import ./geometry { tile }

test "the demo's planted troubles are found where they are, and no others" {
  [jump, rage, door, boredom, climb, gap] = playtest().spots else panic("there should be six spots")
  expect jump.trouble is :hard(_, _) and 54 <= jump.middle.x / tile <= 58
  expect rage.trouble == :quitting(rage.testers) and 54 <= rage.middle.x / tile <= 58
  expect door.trouble is :confusing(_) and door.span.right / tile == 103
  expect boredom.trouble == :quitting(0) and 134 <= boredom.middle.x / tile <= 142
  expect climb.trouble is :hard(_, _) and 156 <= climb.middle.x / tile <= 159
  expect gap.trouble is :hard_jump(_, 8, 19) and gap.middle.x / tile == 181
}

test "the demo has all three endings" {
  expect endings.count(playtest().sessions) == EndingCounts { finished: 11, quit: 4, cut_off: 1 }
}
