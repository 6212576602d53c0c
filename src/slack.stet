// How long an exchange may leave between one file's end and the next one's start.
import time { Date }

pub const max_slack = 60
pub type SlackSeconds = Int where 0 <= it <= max_slack

// A closed day keeps the slack that it closed with, or a lower one could break its run.
pub type Slack { changes: List<Change> = [] }
data Change { since: Date, seconds: SlackSeconds }

pub fn Slack.new() -> Slack {
  claim every date: Date { result.on(date) == 0 }

  Slack {}
}

pub fn Slack.on(self, date: Date) -> SlackSeconds {
  @changes.last_where(change => change.since <= date)?.seconds else 0
}

pub fn Slack.changed_to(self, seconds: SlackSeconds, since: Date) -> Slack {
  claim every date: Date {
    result.on(date) == if date < since { @on(date) } else { seconds }
  }

  Slack { changes: copy @changes + [Change { since, seconds }] }
}
