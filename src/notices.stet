// The mail that tells a researcher to come and look at their request. It names no folder and
// quotes no message, since mail isn't private.
import error
import json { Json }
import smtp
import server/backend { Tx }
import server/jobs
import server/mail
import ./access { VisibleRequest }
import ./mail_settings { Mailer }
import ./state { database }

pub table News | subject: Str {
  copy_ready   | "A copy of your folder is ready to check"
  nothing_left | "The last backup has been tried, without a good copy"
  message      | "The desk has written to you about your folder"
  closed       | "The desk has closed your request"
  last_gone    | "No backup is left to try for your folder"
}

pub News is Json

data Notice { request_id: Text, researcher_id: Text, news: News }
Notice is Json { is_saved = true }

data Notices {}

Notices is jobs.Queue {
  name = "notices"
  Value = Notice
}

// The mail is sent once the change is saved. Nobody is told of what they did themselves.
pub fn tell_researcher(edit tx: Tx, request: VisibleRequest, news: News) {
  if request.researcher_id == tx.user_id { return }
  notice = Notice { request_id: request.id, researcher_id: request.researcher_id, news }
  Notices {}.add(edit tx, request.researcher_id, notice)
}

// Sends the notices until the server stops. account_mail.stet logs what's wrong with the settings.
pub fn send_all() {
  (mailer, site_url) = (mail_settings.mailer(), mail_settings.site_url()) catch _ { return }
  Notices {}.run_calls(database, :one_peer, job => send(mailer, site_url, job))
}

fn send(mailer: Mailer, site_url: Href, job: jobs.Job<Notice>) {
  researcher = database.members().get(job.value.researcher_id) else return
  if researcher.disabled { return }
  address = smtp.Address.parse_international(researcher.name)
    else fail jobs.give_up(error.other("the researcher's address isn't valid"))

  link: Href = "{site_url}/requests/{job.value.request_id}"
  letter = smtp.Mail {
    sender: smtp.Mailbox { name: "Get My Folder Back", address: mailer.sender },
    to: [smtp.Mailbox { name: "", address }],
    subject: job.value.news.subject,
    text: "{job.value.news.subject}.\n\nYou can see your request, and answer, at {link}\n",
  }

  with mail.Transport = mailer.relay {
    jobs.require_sent(mail.try_send(job.idempotency_key, letter))
  }
}
