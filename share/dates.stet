// How a date is written in a refusal, in an offer's history and in mail.
import time { Date }
import zone

pub fn date_words(date: Date) -> Text { zone.format("%A, %B %-d, %Y", date.start_of_day()) }
