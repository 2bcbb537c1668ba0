// Checks an invoice against the work that's been accepted.
import json { Json }
import sql { Row }
import ./line { Line }
import ./rates { Money }

pub data Charge is Json { line_id: Int, amount: Money }
  where 0 <= amount <= 1_000_000_000_000, "must have an amount from 0 to 1000000000000"

pub type Finding =
  | ok
  | not_ordered
  | listed_twice
  | cancelled
  | not_accepted
  | already_billed
  | wrong_amount

pub Finding is Json
pub Finding is Row

// There's a finding for each charge. `payable` adds up those that are ok.
pub data Audit { findings: List<Finding>, payable: Money, is_approved: Bool }

// `lines` are the agency's own, by id.
pub fn audit(charges: [Charge], total: Money, lines: Map<Int, Line>) -> Audit {
  claim result.findings.size == charges.size
  claim every at in 0..charges.size { (result.findings[at] is :ok) == is_due(charges, at, lines) }
  claim result.is_approved
    == ((every at in 0..charges.size { is_due(charges, at, lines) })
      and total == charges.sum(charge => charge.amount))

  // No work is paid for twice.
  claim if result.is_approved {
    every at in 0..charges.size {
      lines.get(charges[at].line_id) is some(billed)
        and billed.invoice_id is none
        and every earlier in 0..at { charges[earlier].line_id != charges[at].line_id }
    }
  }

  // Nobody is paid for a reused line.
  claim every at in 0..charges.size {
    if lines.get(charges[at].line_id) is some(billed) and billed.kind is :reused {
      result.findings[at] is not :ok and not result.is_approved
    }
  }

  claim result.payable.units == cents_due(charges, charges.size, lines)

  // An approved invoice is paid in full, and nothing more.
  claim if result.is_approved { result.payable == total }

  var findings = List<Finding>(), seen = Set<Int>(), payable: Money = 0
  for done, charge in charges {
    invariant findings.size == done
    invariant payable.units == cents_due(charges, done, lines)
    invariant if every at in 0..done { findings[at] is :ok } {
      payable == charges[..done].sum(each => each.amount)
    }

    invariant every id: Int {
      seen.has(id) == any at in 0..done { charges[at].line_id == id }
    }

    invariant every at in 0..done { (findings[at] is :ok) == is_due(charges, at, lines) }

    finding = if seen.has(charge.line_id) {
      Finding.listed_twice
    } else {
      finding_for(charge, lines)
    }

    seen.add(charge.line_id)
    findings.push(finding)
    if finding is :ok { payable += charge.amount }
  }

  adds_up = total == charges.sum(charge => charge.amount)
  Audit { is_approved: adds_up and findings.all(finding => finding is :ok), findings, payable }
}

fn finding_for(charge: Charge, lines: Map<Int, Line>) -> Finding {
  billed = lines.get(charge.line_id) else return :not_ordered
  if billed.kind is :reused { return :not_ordered }
  match billed.status {
    :cancelled => :cancelled
    :ordered | :delivered | :rejected => :not_accepted
    :accepted if billed.invoice_id is not none => :already_billed
    :accepted => if charge.amount == billed.price { :ok } else { :wrong_amount }
  }
}

// Whether the line's source is still current plays no part.
spec fn is_due(charges: [Charge], at: Int, lines: Map<Int, Line>) -> Bool {
  lines.get(charges[at].line_id) is some(billed)
    and billed.kind is not :reused
    and billed.status is :accepted
    and billed.invoice_id is none
    and billed.price == charges[at].amount
    and every earlier in 0..at { charges[earlier].line_id != charges[at].line_id }
}

// Adds up those of the first `count` charges that are due.
spec fn cents_due(charges: [Charge], count: Int, lines: Map<Int, Line>) -> Int {
  if not (0 < count <= charges.size) { return 0 }
  last = count - 1
  cents_due(charges, last, lines)
    + if is_due(charges, last, lines) { charges[last].amount.units } else { 0 }
}
