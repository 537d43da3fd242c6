// Returns the standing of someone who acknowledged each version in turn.
fn standings(kinds: [Kind]) -> List<Standing> {
  at = Moment.epoch()
  history = kinds.map(kind => Version { kind, author_id: "pat", at })
  List.filled_by(kinds.size, i => standing(history, Acknowledgment { version: i + 1, at }))
}

expect standings([:substantial, :minor]) == [:acknowledged, :acknowledged]

expect standings([:substantial, :minor, :substantial, :minor])
  == [:outdated, :outdated, :acknowledged, :acknowledged]

test "a version that doesn't exist satisfies nothing" {
  history = [Version { kind: :substantial, author_id: "pat", at: Moment.epoch() }]
  expect not satisfies(history, each(-1, 0, 2, Int.max_value()))
  expect standing(history, none) == :unacknowledged
}
