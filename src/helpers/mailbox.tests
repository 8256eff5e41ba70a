// Reads the mail that the server has sent about orders.
import server/scenarios { Checkpoint, OutgoingCall, wait }

// Gives the English part of each subject, sorted, since mails don't go out in order.
pub fn subjects_to_ann(since: Checkpoint) -> List<Text> {
  sent = since.outgoing_calls("MAIL ann@example.com")
  sent.map(mail => Text(mail.header("subject").cut_text(" 訂單").0)).sorted()
}

// Waits for the queue, and returns the mails about corrections that begin with `prefix`.
pub fn correction_mails(since: Checkpoint, prefix: Str = "MAIL") -> List<OutgoingCall> {
  wait(20s)
  since.outgoing_calls(prefix).filter(it => it.header("subject").contains("needs checking"))
}

// Gives each mail's order and the two parts, sorted, since mails don't go out in order.
pub fn mailed(since: Checkpoint, prefix: Str = "MAIL") -> List<Text> {
  correction_mails(since, prefix).map(it => gist(it)).sorted()
}

fn gist(sent: OutgoingCall) -> Text {
  (subject, lines) = (sent.header("subject"), sent.body.lines())
  number = subject.words().list()[1].utf8_lossy()
  (ordered, offered) = (lines[1].cut_text(": ").1 else "", lines[2].cut_text(": ").1 else "")
  "{number}: {ordered} -> {offered}"
}
