// The mail that tells a renter what has happened to their offer. It's queued in the change that it
// reports, so a crash can't lose it.
import error
import json { Json }
import smtp
import zone
import server/backend { Tx }
import server/jobs
import server/mail
import ../share/dates { date_words }
import ../share/history { Event }
import ./mail_settings { Mailer }
import ./offer_row { Offer }
import ./state { database }

data Letter { to: Text, offer_id: Text, subject: Text, news: Text }
Letter is Json { is_saved = true }

data Letters {}

Letters is jobs.Queue {
  name = "offer_mail"
  Value = Letter
}

// A decision lists every date, unless the subject has the only one.
pub fn news_of(offer: Offer, event: Event) -> Text {
  is_decision = event is :accepted | :declined(_) | :canceled(_)
  if not is_decision or offer.deal.evenings.size == 1 { return event.describe() }
  dates = offer.deal.evenings.map(slot => Text("- {date_words(slot.date)}"))
  "{event.describe().trim()}\nThat covers these evenings:\n{dates.join("\n")}"
}

fn subject_for(offer: Offer) -> Text {
  first = zone.format("%A, %B %-d", offer.deal.first_date().start_of_day())
  count = offer.deal.evenings.size
  if count == 1 { "Your offer for {first}" } else { "Your offer for {count} evenings from {first}" }
}

// The queue retries its jobs in any order, so an acceptance could arrive after its cancellation. An
// offer therefore has one letter waiting at most, and later news goes at the end of that.
pub fn queue(edit tx: Tx, offer_id: Str, offer: Offer, news: Str) {
  var letter = Letter { to: offer.email, offer_id, subject: subject_for(offer), news }
  unsent = Letters {}.first_for(tx, offer_id)
  if unsent is some(job) {
    letter.news = "{job.value.news.trim()}\n{news}"
    Letters {}.cancel(edit tx, job)
  }

  Letters {}.add(edit tx, offer_id, letter)
}

// Sends until the server stops. `account_mail.send_links` logs what's wrong with the settings.
pub fn send_queued() {
  (mailer, site_url) = (mail_settings.mailer(), mail_settings.site_url()) catch _ { return }

  // So that a letter can't overtake the one that it replaced, which may be on its way already.
  options = jobs.Options { max_concurrent_per_owner: 1 }
  Letters {}.run_calls(database, :one_peer, job => send(mailer, site_url, job), options: options)
}

// If this fails, it's called again later.
fn send(mailer: Mailer, site_url: Href, job: jobs.Job<Letter>) {
  letter = job.value
  address =
    smtp.Address.parse_international(letter.to) else fail jobs.give_up(error.other("bad address"))
  link: Href = "{site_url}/offers/{letter.offer_id}"
  message = smtp.Mail {
    sender: smtp.Mailbox { name: "", address: mailer.sender },
    to: [smtp.Mailbox { name: "", address }],
    subject: letter.subject,
    text: "{letter.news.trim()}\n\n{link}\n",
  }

  with mail.Transport = mailer.relay {
    jobs.require_sent(mail.try_send(job.idempotency_key, message))
  }
}
