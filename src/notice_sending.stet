// Takes the waiting notices to the mail relay.
import error
import smtp
import server/jobs { Queue }
import server/mail
import ./mail_settings { Mailer }
import ./notice_words
import ./notices { Notice, Notices }
import ./old_notices
import ./state { database }

// Sends the notices until the server stops. account_mail logs what's wrong with the settings.
pub fn send_all() {
  (mailer, site_url) = (mail_settings.mailer(), mail_settings.site_url()) catch _ { return }

  // The eggs may still be waiting, however long the relay has been down.
  options = jobs.Options { give_up: :not_ever }
  Notices {}.run_calls(database, :one_peer, options: options, job => {
    notice = old_notices.mended(database.state(), job.value, job.added_at) else return
    send(mailer, site_url, notice, job.idempotency_key)
  })
}

fn send(mailer: Mailer, site_url: Href, notice: Notice, idempotency_key: Str) {
  member = database.members().get(notice.household_id) else return
  address =
    smtp.Address.parse_international(member.name) else fail jobs.give_up(error.other("bad address"))
  message = smtp.Mail {
    sender: smtp.Mailbox { name: "", address: mailer.sender },
    to: [smtp.Mailbox { name: "", address }],
    subject: notice.subject,
    text: notice_words.with_footer(notice.text, site_url),
  }

  verdict = mail.try_send_smtp(mailer.relay, idempotency_key, message)

  // Otherwise this queue would go on offering an email that the relay has refused for good.
  if verdict is :give_up(reason, _) { fail jobs.give_up(reason) }
  jobs.require_sent(verdict)
}
