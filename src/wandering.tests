import ./scripts { session_of }

// Returns the first and last column of each wander.
fn wandered(script: Str) -> List<(Int, Int)> {
  session_of(script).wanders.map(wander => (wander.span.left / tile, wander.span.right / tile))
}

test "going back over the same ground twice is wandering" {
  [wander] = wanders(session_of("1 15 12 9 11 16 10 30").attempts[0]) else panic("there's one")
  expect wander.span == Span { left: 9 * tile, right: 16 * tile }
  expect wander.turns.map(turn => turn.x / tile) == [15, 9, 16, 10] and wander.duration == 5s
}

test "wandering can be the last thing that a tester does" {
  expect wandered("1 15 9 15 11 quit") == [(9, 15)]
}

test "one trip back isn't wandering, and nor are two in different places" {
  expect wandered("1 15 5 60").is_empty()
  expect wandered("1 15 5 50 40 60").is_empty()
}

test "run-ups of less than four tiles aren't wandering" {
  expect wandered("1 15 12 15 12 15 12 30").is_empty()
  expect wandered("1 15 11 15 11 30") == [(11, 15)]
}

test "a pause on the way back doesn't make two trips of one" {
  expect wandered("1 30 20 23 10 60").is_empty()
}

test "each stretch of wandering is found" {
  expect wandered("1 15 5 15 5 50 40 50 42 50 38 60") == [(5, 15), (38, 50)]
}

test "restarts aren't backtracking, even with positions on the way back from a death" {
  back = each("restart", "death restart", "death 12 8 4 restart")
  expect wandered("1 15 {back} 1 15 {back} 1 15 {back} 1 15").is_empty()
  expect wandered("1 15 9 15 {back} 1 15 9 15").is_empty()
}
