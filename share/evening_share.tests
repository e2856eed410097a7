import ./deal { Job, Pledge }
import ./samples { march, slot }

test "a share is to the nearest cent, and a half goes up" {
  expect part(100, 200, 600) == 33.33 and part(500, 200, 600) == 166.67
  expect part(0.01, 200, 400) == 0.01 and part(0.05, 200, 400) == 0.03
  expect part(0.01, 199.99, 400) == 0
  expect part(5_100_000, 100_000, 2_600_000) == 196_153.85
}

test "money, work and the two together are each rounded by themselves" {
  pledges: List<Pledge> = [Pledge { chore_id: "", job: Job { title: "Chore", credit: 0.01 } }]
  deal = Deal { evenings: [slot(march(5), 200), slot(march(12), 200)], pledges }
  expect of(deal, march(12)) == Share { money: 200, work: 0.01, together: 200 }
}
