fn candidate(file: Int, support: Support, is_pinned: Bool = true) -> Candidate {
  Candidate {
    file,
    span: Span { start: 0, end: 1 },
    support,
    undiluted_support: if is_pinned { support } else { 0 },
    kind: :intact,
    is_familiar: false,
    is_pinned,
  }
}

test "a lone candidate needs enough support, and has to be pinned" {
  expect decide([], 0) == :nothing
  expect decide([candidate(0, 13)], 0) == :nothing
  expect decide([candidate(0, 40, is_pinned: false)], 0) == :nothing
  expect decide([candidate(0, 14)], 0) == :winner(candidate(0, 14))
}

test "a tie or a narrow lead is undecided, and a stray vote isn't listed" {
  close = [candidate(0, each(25, 30)), candidate(1, 30)]
  expect decide(close.list() + [candidate(2, 6)], 0) == :undecided(close.list())
  expect decide([candidate(0, 24), candidate(1, 30)], 0) == :winner(candidate(1, 30))
}

test "a candidate that's no better than the look-alike doesn't win" {
  expect decide([candidate(0, 30)], 29) == :winner(candidate(0, 30))
  expect decide([candidate(0, 30)], 30) == :undecided([candidate(0, 30)])
  expect decide([Candidate { ..candidate(0, 30), kind: :changed }], 30) == :nothing
}

test "familiar code with no support is reported, but never wins" {
  familiar = Candidate { ..candidate(0, 0), is_familiar: true }
  expect decide([candidate(1, 3), familiar], 0) == :undecided([familiar])
}

test "copies that dilute each other's support are undecided, and one alone never wins" {
  copies =
    [0, 1].map(file => Candidate { ..candidate(file, 9), undiluted_support: 14, kind: :changed })
  expect decide(copies, 0) == :undecided(copies)
  expect decide(copies[..1], 0) == :nothing
  expect decide(copies.map(one => Candidate { ..one, undiluted_support: 13 }), 0) == :nothing
}
