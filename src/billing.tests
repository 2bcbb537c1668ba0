import ./line { Source, Status }

fn line_with(id: Int, status: Status, invoice_id: Int? = none) -> (Int, Line) {
  source = Source { key: "a", wording_id: id }
  (id, Line { id, order_id: 1, source, kind: :new, status, price: 2.50, invoice_id })
}

fn charge(line_id: Int, amount: Money = 2.50) -> Charge { Charge { line_id, amount } }

test "each charge gets its own finding" {
  lines = Map.of_pairs([
    line_with(1, :accepted),
    line_with(2, :cancelled),
    line_with(3, each(Status.ordered, :delivered, :rejected)),
    line_with(4, :accepted, invoice_id: 9),
    line_with(5, :accepted),
  ])
  charges = [charge(1), charge(1), charge(2), charge(3), charge(4), charge(5, 2.49), charge(6)]
  expect audit(charges, 17.49, lines) == Audit {
    findings: [
      :ok,
      :listed_twice,
      :cancelled,
      :not_accepted,
      :already_billed,
      :wrong_amount,
      :not_ordered,
    ],
    payable: 2.50,
    is_approved: false,
  }
}

test "the total has to be the sum of the charges" {
  lines = Map.of_pairs([line_with(1, :accepted), line_with(2, :accepted)])
  expect audit([charge(1), charge(2)], 5.00, lines).is_approved
  expect not audit([charge(1), charge(2)], 5.01, lines).is_approved
  expect not audit([charge(1), charge(2)], 4.99, lines).is_approved
}

test "a reused line wasn't ordered, whatever its status and the amount" {
  (id, plain) = line_with(1, each(Status.delivered, :accepted, :cancelled))
  amount: Money = each(0.00, 2.50)
  lines = Map.of_pairs([(id, Line { ..plain, kind: :reused, price: 0 })])
  expect audit([charge(id, amount)], amount, lines)
    == Audit { findings: [:not_ordered], payable: 0, is_approved: false }
}
