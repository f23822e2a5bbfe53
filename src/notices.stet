// Mail that tells an author that there's news about an overlap. Its words are fixed, so it can't
// give away anything about a plan or a person.
import error
import json { Json }
import smtp
import server/jobs
import server/mail
import server/saved_state { Tx }
import ./mail_settings
import ./state { database }

pub table News | headline: Str {
  found        | "Another plan overlaps one of yours"
  asked        | "Another author would like to meet"
  introduced   | "You have both agreed to meet"
  proposed     | "There's a proposal for you to confirm"
  decided      | "Your proposal has been confirmed"
}

data Notice { recipient_id: Text, overlap_id: Text, headline: Text }

Notice is Json { is_saved = true }

data Notices {}

Notices is jobs.Queue {
  name = "notices"
  Value = Notice
}

// The mail is sent only if the change is saved.
pub fn send(edit tx: Tx, recipient_id: Str, overlap_id: Str, news: News) {
  Notices {}.add(edit tx, recipient_id, Notice {
    recipient_id,
    overlap_id,
    headline: news.headline,
  })
}

// Runs until the server stops.
pub fn deliver_all() { Notices {}.run_calls(database, :one_peer, deliver) }

// If this fails, it's called again later.
fn deliver(job: jobs.Job<Notice>) {
  Notice { recipient_id, overlap_id, headline } = job.value
  recipient =
    database.members().get(recipient_id) else panic("an author's account is never removed")
  if recipient.disabled { return }

  // A request may have been answered or taken back while its mail was waiting. Other news is sent
  // even if it's out of date, so that nobody can make an overlap and end it unnoticed.
  if headline == News.asked.headline and not database.state().is_asked(recipient_id, overlap_id) {
    return
  }

  address = smtp.Address.parse_international(recipient.name)
    else fail jobs.give_up(error.other("bad address"))
  mailer = mail_settings.mailer()
  link: Href = "{mail_settings.site_url()}/overlaps/{overlap_id}"
  message = smtp.Mail {
    sender: smtp.Mailbox { name: "Tandem", address: mailer.sender },
    to: [smtp.Mailbox { name: "", address }],
    subject: headline,
    text: "{headline}.\n\n{link}\n",
  }

  jobs.require_sent(mail.try_send_smtp(mailer.relay, job.idempotency_key, message))
}
