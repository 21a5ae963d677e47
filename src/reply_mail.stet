// The mail that tells a customer that they have a reply. It has only a link, so nothing that was
// written leaves the desk.
import error
import smtp
import server/backend { Tx }
import server/jobs
import server/mail
import ./account_mail
import ./mail_settings { Mailer }
import ./state { database }

// Each job holds a question's id.
data Notices {}

Notices is jobs.Queue { name = "reply_notices" }

pub fn queue(edit tx: Tx, customer_id: Str, question_id: Str) {
  Notices {}.add(edit tx, customer_id, question_id)
}

// Sends the notices until the server stops. account_mail logs what's wrong with the settings.
pub fn send_notices() {
  (mailer, site_url) = account_mail.read_settings() catch _ { return }
  Notices {}.run_calls(database, :one_peer, job => send_notice(mailer, site_url, job))
}

// If this fails, it's called again later.
fn send_notice(mailer: Mailer, site_url: Href, job: jobs.Job<Text>) {
  question = database.state().questions.get(job.value) else return
  customer = database.members().get(question.owner) else return
  if customer.disabled { return }
  address = smtp.Address.parse_international(customer.name)
    else fail jobs.give_up(error.other("a customer's address can't be mailed"))

  link: Href = "{site_url}/questions/{job.value}"
  message = smtp.Mail {
    sender: smtp.Mailbox { name: "Help desk", address: mailer.sender },
    to: [smtp.Mailbox { name: "", address }],
    subject: "We've replied to your question",
    text: "You can read our reply, and answer it, here:\n\n{link}\n",
  }

  with mail.Transport = mailer.relay {
    jobs.require_sent(mail.try_send(job.idempotency_key, message))
  }
}
