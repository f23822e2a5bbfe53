// Mail that tells an author that there's news about an overlap. Its words are fixed, so it can't
// give away anything about a plan or a person.
import error
import json { Json }
import smtp
import server/jobs
import server/mail
import server/rate
import server/saved_state { Tx }
import ./mail_settings
import ./state { State, database }

// Every kind of mail. The last two each stand for other mail, and so are about no one overlap.
pub table News | headline: Str {
  found        | "Another plan overlaps one of yours"
  grown        | "An overlap has grown"
  asked        | "Another author would like to meet"
  introduced   | "You have both agreed to meet"
  proposed     | "There's a proposal for you to confirm"
  decided      | "Your proposal has been confirmed"
  more         | "There's more news about your overlaps"
  missed       | "There was news about your overlaps while your account was disabled"
}

// ## The queue

// A mail that's waiting. One release may send what another has queued, so this keeps the shape that
// all of them have saved: its News is kept as the headline, and no overlap as an empty id.
data Notice { recipient_id: Text, overlap_id: Text, headline: Text }

Notice is Json { is_saved = true }

// It's none if the headline has been reworded since the mail was queued.
fn Notice.news(self) -> News? { News.all.first_where(it => it.headline == @headline) }

fn Notice.overlap(self) -> Text? {
  if @overlap_id.is_empty() { none } else { @overlap_id }
}

data Notices {}

Notices is jobs.Queue {
  name = "notices"
  Value = Notice
}

fn queue(edit tx: Tx, recipient_id: Str, news: News, overlap_id: Str? = none) {
  notice = Notice { recipient_id, overlap_id: overlap_id else "", headline: news.headline }
  Notices {}.add(edit tx, recipient_id, notice)
}

// A colleague can cause news at will, so these bound one person's mail, and the queue. They count
// by recipient, since a count by sender would tell of that sender's other overlaps.
const pace = rate.Rate { name: "notices", n: 1, per: 1h, burst: 20 }
const max_waiting = 20

// The mail is sent only if the change is saved.
pub fn send(edit tx: Tx, recipient_id: Str, overlap_id: Str, news: News) {
  waiting = Notices {}.count_for(tx, recipient_id)
  if waiting > max_waiting { return }  // The last of those is a `:more`, which covers this too.

  if waiting == max_waiting {
    queue(edit tx, recipient_id, :more)
  } else {
    queue(edit tx, recipient_id, news, overlap_id)
  }
}

pub fn has_waiting(tx: Tx, recipient_id: Str) -> Bool { Notices {}.count_for(tx, recipient_id) > 0 }

// Call this in the change that enables a disabled account. One mail stands for all that it missed,
// and for any that's still waiting. Removing those also keeps one that's being tried just now from
// being recorded as missed afterwards.
pub fn catch_up(edit db: State, edit tx: Tx, recipient_id: Str) {
  if not db.missed_news.has(recipient_id) and not has_waiting(tx, recipient_id) { return }

  db.missed_news.remove(recipient_id)
  Notices {}.remove_for(edit tx, recipient_id)
  queue(edit tx, recipient_id, :missed)
}

// ## Delivery

// Runs until the server stops.
pub fn deliver_all() { Notices {}.run(database, :one_peer, deliver, record) }

type Delivery = sent | out_of_date | recipient_disabled

// If this fails, it's called again later.
fn deliver(job: jobs.Job<Notice>) -> Delivery {
  notice = job.value
  recipient =
    database.members().get(notice.recipient_id) else panic("an author's account is never removed")
  if recipient.disabled { return :recipient_disabled }
  if is_out_of_date(notice) { return :out_of_date }

  address = smtp.Address.parse_international(recipient.name)
    else fail jobs.give_up(error.other("bad address"))
  mailer = mail_settings.mailer()
  send_in_turn(job, mailer.relay, message_for(notice, mailer.sender, address))
  :sent
}

fn record(edit db: State, edit _tx: Tx, notice: Notice, delivery: Delivery) {
  if delivery is :recipient_disabled { db.missed_news.put(notice.recipient_id, ()) }
}

// A request may have been answered or taken back while its mail was waiting. Other news is sent
// even so, so that nobody can make or widen an overlap unnoticed.
fn is_out_of_date(notice: Notice) -> Bool {
  notice.news() is some(:asked)
    and not database.state().is_asked(notice.recipient_id, notice.overlap_id)
}

fn message_for(notice: Notice, sender: smtp.Address, recipient: smtp.Address) -> smtp.Mail {
  site_url = mail_settings.site_url()
  link: Href = match notice.overlap() {
    some(id) => "{site_url}/overlaps/{id}"
    none => "{site_url}/overlaps"
  }

  smtp.Mail {
    sender: smtp.Mailbox { name: "Tandem", address: sender },
    to: [smtp.Mailbox { name: "", address: recipient }],
    subject: notice.headline,
    text: "{notice.headline}.\n\n{link}\n",
  }
}

// Puts the job off if it isn't this person's turn for a mail. A try that fails doesn't use one up.
fn send_in_turn(job: jobs.Job<Notice>, relay: mail.Relay, take message: smtp.Mail) {
  turn = rate.try_charge(pace, job.value.recipient_id, 1) else fail jobs.again_in(10m)
  jobs.require_sent(mail.try_send_smtp(relay, job.idempotency_key, message)) catch e {
    rate.refund(pace, take turn)
    fail e
  }

  rate.commit(take turn)
}
