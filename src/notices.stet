// Mails a group's members when there's news, since a move can wait days for someone who isn't
// looking at the page. A mail only has the group's name and a link.
import error
import json { Json }
import smtp
import server/backend { Tx }
import server/jobs
import server/mail
import ./event { Event }
import ./group { Group }
import ./mail_settings { Mailer }
import ./state { database }

table News  | subject: Str                         | sentence: Str {
  corrected | "Please confirm your group's server" | "Its captain has changed which server it's on. Confirm it if that's where you play."
  offered   | "Your group has been offered a move" | "See whom it would slow down, and agree if that's you."
  lapsed    | "Your agreement is needed again"     | "The group or its figures have changed since you agreed to its move."
  declined  | "Your group's request was declined"  | "The engineer has said why."
  accepted  | "Your group has accepted a move"     | "It has accepted the offer, and is waiting for an engineer."
  moved     | "Your group has moved"               | "Its move is done."
}

data Notice { group_id: Text, member_id: Text, news: News }
Notice is Json { is_saved = true }

data Notices {}

Notices is jobs.Queue {
  name = "notices"
  Value = Notice
}

// Queues the mail for an event, in the change that saves it. Nobody is told what they did
// themselves.
pub fn add(edit tx: Tx, group_id: Str, changed: Group, event: Event, lapsed_ids: [Text]) {
  for member_id, _ in changed.members {
    if member_id == tx.user_id { continue }
    news = news_of(event, has_lapsed: lapsed_ids.has(member_id)) else continue
    Notices {}.add(edit tx, member_id, Notice { group_id, member_id, news })
  }
}

table news_of(event: Event, has_lapsed: Bool) -> News? {
  :corrected_home(_) | _     => :corrected
  :offered(_, _)     | _     => :offered
  :declined(_)       | _     => :declined
  :accepted(_)       | _     => :accepted
  :finished_move(_)  | _     => :moved
  _                  | true  => :lapsed
  _                  | false => none
}

// Runs until the server stops. `account_mail.send_links` logs what's wrong with the settings.
pub fn send_all() {
  (mailer, site_url) = (mail_settings.mailer(), mail_settings.site_url()) catch _ { return }
  Notices {}.run_calls(database, :one_peer, job => send(mailer, site_url, job.value))
}

// If this fails, it's called again later, by when the member may have left.
fn send(mailer: Mailer, site_url: Href, notice: Notice) {
  about = database.state().groups.get(notice.group_id) else return
  account = database.members().get(notice.member_id) else return
  if account.disabled or not about.members.has(account.id) { return }

  address = smtp.Address.parse_international(account.name)
    else fail jobs.give_up(error.other("bad address"))
  link: Href = "{site_url}/groups/{notice.group_id}"
  message = smtp.Mail {
    sender: smtp.Mailbox { name: "", address: mailer.sender },
    to: [smtp.Mailbox { name: "", address }],
    subject: notice.news.subject,
    text: "There's news for {about.name}. {notice.news.sentence}\n\n{link}\n",
  }

  with mail.Transport = mailer.relay { jobs.require_sent(mail.try_send("", message)) }
}
