import ./line { Status }

const first = Source { key: "a", wording_id: 1 }
const second = Source { key: "a", wording_id: 2 }
const other = Source { key: "b", wording_id: 1 }

fn line_for(source: Source, status: Status) -> Line {
  Line { id: 1, order_id: 1, source, kind: :new, status, price: 1 }
}

expect Edit.between([first, other], [other, first]) == Edit { dropped: [], introduced: [] }

test "a reworded passage's line is kept if it was delivered" {
  delivered = line_for(first, each(Status.delivered, :rejected, :accepted))
  expect Edit.between([first], [second]).plan([delivered])
    == Plan { cancelled: [], kept: [delivered], restored: [], added: [second] }
}

test "going back to a wording restores its line, unless that was cancelled" {
  (accepted, waiting) = (line_for(first, :accepted), line_for(second, :ordered))
  back = Edit.between([second], [first])
  expect back.plan([accepted, waiting])
    == Plan { cancelled: [waiting], kept: [], restored: [accepted], added: [] }
  expect back.plan([line_for(first, :cancelled), waiting]).added == [first]
}
