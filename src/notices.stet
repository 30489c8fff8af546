// Mails a group's members, or its engineer, when there's news, since a move can wait days for
// someone who isn't looking at the page. A mail only has the group's name and a link.
import error
import json { Json }
import smtp
import server/backend { Tx }
import server/jobs
import server/mail
import ./event { Event }
import ./group { Group }
import ./mail_settings { Mailer }
import ./roles { Role }
import ./state { database }

table News   | subject: Str                         | sentence: Str {
  corrected  | "Please confirm your group's server" | "Its captain has changed which server it's on. Confirm it if that's where you play."
  offered    | "Your group has been offered a move" | "See whom it would slow down, and agree if that's you."
  lapsed     | "Your agreement is needed again"     | "The group or its figures have changed since you agreed to its move."
  declined   | "Your group's request was declined"  | "The engineer has said why."
  accepted   | "Your group has accepted a move"     | "It has accepted the offer, and is waiting for an engineer."
  unaccepted | "Your acceptance has ended"          | "The move that you accepted won't go ahead as it stood. Its history says why."
  to_make    | "A group has accepted your offer"    | "It has accepted your offer, and is waiting for an engineer to start."
  started    | "Your group's move has started"      | "An engineer is making its move in the game. Its figures and members can't change until that ends."
  failed     | "Your group's move failed"           | "Its move failed, so it's still on the same server. The engineer has said why."
  moved      | "Your group has moved"               | "Its move is done."
}

// `member_id` is the account that it's for, which is an engineer's if the news is `to_make`.
data Notice { group_id: Text, member_id: Text, news: News }
Notice is Json { is_saved = true }

data Notices {}

Notices is jobs.Queue {
  name = "notices"
  Value = Notice
}

// Queues the mail for an event, in the change that saves it. Nobody is told what they did
// themselves.
pub fn add(
  edit tx: Tx,
  group_id: Str,
  earlier: Group,
  changed: Group,
  event: Event,
  lapsed_ids: [Text],
) {
  for member_id, _ in changed.members {
    news = news_of(event, has_lapsed: lapsed_ids.has(member_id)) else continue
    queue(edit tx, Notice { group_id, member_id, news })
  }

  // An event that every member is mailed about, such as a new offer, speaks for itself.
  is_announced = news_of(event, has_lapsed: false) is not none
  if earlier.acceptance() is some(ended) and changed.acceptance() is none and not is_announced {
    queue(edit tx, Notice { group_id, member_id: ended.member_id, news: :unaccepted })
  }

  if event is :accepted(_)
      and changed.offer() is some(offer)
      and not changed.members.has(offer.engineer_id) {
    queue(edit tx, Notice { group_id, member_id: offer.engineer_id, news: :to_make })
  }
}

fn queue(edit tx: Tx, notice: Notice) {
  if notice.member_id != tx.user_id { Notices {}.add(edit tx, notice.member_id, notice) }
}

table news_of(event: Event, has_lapsed: Bool) -> News? {
  :corrected_home(_) | _     => :corrected
  :offered(_, _)     | _     => :offered
  :declined(_)       | _     => :declined
  :accepted(_)       | _     => :accepted
  :started_move(_)   | _     => :started
  :failed_move(_, _) | _     => :failed
  :finished_move(_)  | _     => :moved
  _                  | true  => :lapsed
  _                  | false => none
}

// Runs until the server stops. `account_mail.send_links` logs what's wrong with the settings.
pub fn send_all() {
  (mailer, site_url) = (mail_settings.mailer(), mail_settings.site_url()) catch _ { return }
  Notices {}.run_calls(database, :one_peer, job => send(mailer, site_url, job.value))
}

// If this fails, it's called again later, by when the member may have left, or the engineer be
// demoted.
fn send(mailer: Mailer, site_url: Href, notice: Notice) {
  about = database.state().groups.get(notice.group_id) else return
  account = database.members().get(notice.member_id) else return
  is_for_desk = notice.news is :to_make
  may_know = if is_for_desk {
    account.role >= Role.engineer.rank()
  } else {
    about.members.has(account.id)
  }

  if account.disabled or not may_know { return }

  address = smtp.Address.parse_international(account.name)
    else fail jobs.give_up(error.other("bad address"))
  link: Href = if is_for_desk {
    "{site_url}/desk/{notice.group_id}"
  } else {
    "{site_url}/groups/{notice.group_id}"
  }

  message = smtp.Mail {
    sender: smtp.Mailbox { name: "", address: mailer.sender },
    to: [smtp.Mailbox { name: "", address }],
    subject: notice.news.subject,
    text: "There's news for {about.name}. {notice.news.sentence}\n\n{link}\n",
  }

  with mail.Transport = mailer.relay { jobs.require_sent(mail.try_send("", message)) }
}
