// Mail that tells an author that there's news about an overlap. Its words are fixed, so it can't
// give away anything about a plan or a person.
import error
import json { Json }
import smtp
import server/jobs
import server/mail
import server/rate
import server/saved_state { Tx }
import ./mail_settings
import ./state { State, database }

pub table News | headline: Str {
  found        | "Another plan overlaps one of yours"
  grown        | "An overlap has grown"
  asked        | "Another author would like to meet"
  introduced   | "You have both agreed to meet"
  proposed     | "There's a proposal for you to confirm"
  decided      | "Your proposal has been confirmed"
}

// `overlap_id` is empty if it's about several.
data Notice { recipient_id: Text, overlap_id: Text, headline: Text }

Notice is Json { is_saved = true }

data Notices {}

Notices is jobs.Queue {
  name = "notices"
  Value = Notice
}

// A colleague can cause news at will, so these bound one person's mail, and the queue. They count
// by recipient, since a count by sender would tell of that sender's other overlaps.
const pace = rate.Rate { name: "notices", n: 1, per: 1h, burst: 20 }
const max_waiting = 20

// The mail is sent only if the change is saved.
pub fn send(edit tx: Tx, recipient_id: Str, overlap_id: Str, news: News) {
  waiting = Notices {}.count_for(tx, recipient_id)
  if waiting > max_waiting { return }  // The last of those is the one below, which covers this too.

  notice = if waiting == max_waiting {
    Notice { recipient_id, overlap_id: "", headline: "There's more news about your overlaps" }
  } else {
    Notice { recipient_id, overlap_id, headline: news.headline }
  }

  Notices {}.add(edit tx, recipient_id, notice)
}

pub fn has_waiting(tx: Tx, recipient_id: Str) -> Bool { Notices {}.count_for(tx, recipient_id) > 0 }

// Call this in the change that enables a disabled account. One mail stands for all that it missed,
// and for any that's still waiting. Removing those also keeps one that's being tried just now from
// being recorded as missed afterwards.
pub fn catch_up(edit db: State, edit tx: Tx, recipient_id: Str) {
  if not db.missed_news.has(recipient_id) and not has_waiting(tx, recipient_id) { return }

  db.missed_news.remove(recipient_id)
  Notices {}.remove_for(edit tx, recipient_id)
  headline = "There was news about your overlaps while your account was disabled"
  Notices {}.add(edit tx, recipient_id, Notice { recipient_id, overlap_id: "", headline })
}

// Runs until the server stops.
pub fn deliver_all() { Notices {}.run(database, :one_peer, deliver, record) }

type Delivery = sent | out_of_date | missed

fn record(edit db: State, edit _tx: Tx, notice: Notice, delivery: Delivery) {
  if delivery is :missed { db.missed_news.put(notice.recipient_id, ()) }
}

// If this fails, it's called again later.
fn deliver(job: jobs.Job<Notice>) -> Delivery {
  Notice { recipient_id, overlap_id, headline } = job.value
  recipient =
    database.members().get(recipient_id) else panic("an author's account is never removed")
  if recipient.disabled { return :missed }

  // A request may have been answered or taken back while its mail was waiting. Other news is sent
  // even if it's out of date, so that nobody can make or widen an overlap unnoticed.
  if headline == News.asked.headline and not database.state().is_asked(recipient_id, overlap_id) {
    return :out_of_date
  }

  address = smtp.Address.parse_international(recipient.name)
    else fail jobs.give_up(error.other("bad address"))
  mailer = mail_settings.mailer()
  site_url = mail_settings.site_url()
  link: Href = if overlap_id.is_empty() {
    "{site_url}/overlaps"
  } else {
    "{site_url}/overlaps/{overlap_id}"
  }

  message = smtp.Mail {
    sender: smtp.Mailbox { name: "Tandem", address: mailer.sender },
    to: [smtp.Mailbox { name: "", address }],
    subject: headline,
    text: "{headline}.\n\n{link}\n",
  }

  turn = rate.try_charge(pace, recipient_id, 1) else fail jobs.again_in(10m)
  jobs.require_sent(mail.try_send_smtp(mailer.relay, job.idempotency_key, message)) catch e {
    rate.refund(pace, take turn)
    fail e
  }

  rate.commit(take turn)
  :sent
}
