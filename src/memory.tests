import ./context { first_in_manual }

fn wanted(key: Str, wording_id: Int, context: Context) -> Wanted {
  Wanted { source: Source { key, wording_id }, context }
}

test "the same context comes first, and then the latest line, however the rows are sorted" {
  accepted: List<AcceptedLine> = [
    AcceptedLine { id: 1, wording_id: 7, context: 5, text_hash: [1] },
    AcceptedLine { id: 2, wording_id: 7, context: 5, text_hash: [2] },
    AcceptedLine { id: 3, wording_id: 7, context: none, text_hash: [3] },
    AcceptedLine { id: 4, wording_id: 8, context: first_in_manual, text_hash: [4] },
  ]
  memory = Memory {
    accepted: if each(true, false) { accepted } else { accepted.reversed() },
    rejected_texts: Set(),
    barred_passages: Set.of([Source { key: "r", wording_id: 7 }]),
  }

  expect memory.choose([
    wanted("a", 7, 5),
    wanted("b", 7, first_in_manual),
    wanted("c", 9, 5),
    wanted("r", 7, 5),
    wanted("r", 8, first_in_manual),
  ])
    == [
      Choice { line_id: 2, skips_review: true },
      Choice { line_id: 3, skips_review: false },
      none,
      none,
      Choice { line_id: 4, skips_review: true },
    ]
}

test "a rejection counts only for its own wording, context and text" {
  same = RejectedText { wording_id: 7, context: 5, text_hash: [2] }
  rejection = each(
    same,
    RejectedText { ..same, wording_id: 8 },
    RejectedText { ..same, context: 6 },
    RejectedText { ..same, context: none },
    RejectedText { ..same, text_hash: [1] },
  )
  accepted: List<AcceptedLine> = [
    AcceptedLine { id: 1, wording_id: 7, context: 5, text_hash: [1] },
    AcceptedLine { id: 2, wording_id: 7, context: 5, text_hash: [2] },
  ]
  memory = Memory { accepted, rejected_texts: Set.of([rejection]), barred_passages: Set() }
  expect memory.choose([wanted("a", 7, 5)])
    == [Choice { line_id: 2, skips_review: rejection != same }]
}
