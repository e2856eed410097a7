import ../share/deal { Job }
import ../share/samples { slot, terms }
import ./helpers { friday }

test "an offer that was saved for one evening keeps all that it had" (status: Status) {
  pledges: List<Pledge> = [
    Pledge { chore_id: "porch", job: Job { title: "Porch", credit: 150 }, outcome: :done },
  ]
  history: List<Entry> = [Entry { at: Moment.epoch(), user_id: "pat", event: :paid(20, "Check") }]
  (group, purpose, email) = ("Scouts", "A dance", "ann@example.com")
  earlier = DealV1 { terms: terms(200), pledges, extra: 5 }
  deal = Deal { evenings: [slot(friday, 200)], pledges, extra: 5 }
  expect Offer.upgrade(OfferV1 {
    date: friday,
    group,
    purpose,
    email,
    deal: earlier,
    status,
    history,
  }) == Offer { group, purpose, email, deal, status, history }
}
