import ./samples { march, slot }

fn deal(price: Amount, credits: [Amount], extra: Extra = 0) -> Deal {
  pledges = credits.map(credit => Pledge { chore_id: "", job: Job { title: "Chore", credit } })
  Deal { evenings: [slot(march(5), price)], pledges, extra }
}

test "chores lower the rent, but not below zero, and leave extra cash alone" {
  expect deal(200, []).cash() == 200
  expect deal(200, [150, 12.50]).cash() == 37.50
  expect deal(200, [150, 50]).cash() == 0
  expect deal(200, [150, 100]).cash() == 0
  expect deal(200, [150, 100], extra: 20).cash() == 20
}

test "the rent is the sum of the evenings' prices, and credit and extra cash count once" {
  var agreed = deal(200, [150, 100], extra: 20)
  agreed.evenings.push(slot(march(6), 300))
  expect agreed.rent() == 500 and agreed.cash() == 270
  expect agreed.first_date() == march(5) and agreed.last_date() == march(6)
}

test "spare credit cushions the first miss, whichever chore that is" {
  var agreed = deal(200, [150, 100])
  (first, cash_after_first) = each((0, Usd.units(100_00)), (1, Usd.units(50_00)))
  expect agreed.saved_by(agreed.pledges[first]) == cash_after_first
  agreed.mark(first, :missed)
  expect agreed.cash() == cash_after_first
  agreed.mark(1 - first, :missed)
  expect agreed.cash() == 200 and agreed.added_back() == 200
}

test "missing a chore that saved nothing costs nothing" {
  var agreed = deal(100, [150, 40])
  agreed.mark(1, :missed)
  expect agreed.cash() == 0 and agreed.added_back() == 0
}

test "the cash is what's left after paying the rent off a chore at a time" (
  price: Amount,
  chores: List<(Amount, Outcome)>,
) {
  var agreed = deal(price, chores.map(it => it.0))
  var left: Usd = price
  for position, (credit, outcome) in chores {
    agreed.mark(position, outcome)
    if outcome is not :missed { left -= min(left, credit) }
  }

  expect agreed.cash() == left
}
