import ./fixtures { history_of }
import ./site

test "an entry that follows by two routes counts once, and counts for each rivet behind it" {
  history = history_of([[], [0], [], [1], [1, 2], [3, 4]])
  expect consequences(history, 2) == [false, false, false, false, true, true]
  expect standings(history) == [(0, 4), (2, 2)] and weightiest(history) == 0
}

test "a later rivet can win, but not on a tie" {
  expect weightiest(history_of([[], [0], [], [2], [3]])) == 2
  expect weightiest(history_of([[], [0], [], [2]])) == 0
  expect weightiest(history_of([])) is none
}

test "the standings are headed by the winner" {
  history = site.raise(site.Plan { seed: each(0..4), floors: 48 }).neighborhood.history
  expect standings(history)[0].0 == weightiest(history)
}
