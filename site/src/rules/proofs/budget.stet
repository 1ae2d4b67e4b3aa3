// Why sorting the charges by city, by institution and by kind loses none and repeats none.
part of budget

// Of items that have different ids, no more than one has this id.
proof fn picks_one<T: Exact>(items: [T], id_of: fn(T) -> Int, id: Int, amount: Int) {
  require every later in 0..items.size {
    every earlier in 0..later { id_of(items[earlier]) != id_of(items[later]) }
  }

  claim items.sum(item => if id_of(item) == id { amount } else { 0 })
    == if items.any(item => id_of(item) == id) { amount } else { 0 }

  if items.size > 0 { picks_one(items[..items.size - 1], id_of, id, amount) }
}

proof fn bills_add_up(consignments: [Consignment]) {
  claim charges_in(consignments).sum(charge => charge.amount) == billed(consignments)

  if consignments.size > 0 { bills_add_up(consignments[..consignments.size - 1]) }
}

proof fn costs_add_up(charges: [Charge]) {
  claim Cost.all.sum(
    cost => charges.filter(charge => charge.cost == cost).sum(charge => charge.amount)
  ) == charges.sum(charge => charge.amount)

  if charges.size > 0 { costs_add_up(charges[..charges.size - 1]) }
}

proof fn lenders_add_up(lenders: [Lender], consignments: [Consignment]) {
  require are_distinct(lenders.map(lender => lender.id))
  require every charge in charges_in(consignments) {
    lenders.any(lender => lender.id == charge.lender)
  }

  claim lenders.sum(lender => billed_to(consignments, lender.id)) == billed(consignments)

  charges = charges_in(consignments)
  bills_add_up(consignments)

  // Each charge falls to exactly one institution, so it doesn't matter which is summed first.
  prove every charge in charges {
    charge.amount
      == lenders.sum(lender => if charge.lender == lender.id { charge.amount } else { 0 })
  } by {
    picks_one(lenders, lender => lender.id, charge.lender, charge.amount)
  }

  sum_by_rows_or_columns(
    lenders,
    charges,
    (lender, charge) => if charge.lender == lender.id { charge.amount } else { 0 },
    lender => billed_to(consignments, lender.id),
    charge => charge.amount,
  )
}
