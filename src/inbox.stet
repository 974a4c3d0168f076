// The unread notices: at most one for each topic, which is the latest.
import ./notice { Notice, Topic, Update }

pub type Inbox { pub readonly unread: Map<Topic, Notice> = Map() }

pub fn Inbox.new() -> Inbox { Inbox {} }

// Adds a notice, in place of the one that it overtakes.
pub fn Inbox.post(edit self, news: Notice) {
  topic = news.topic()
  @unread[topic] = match (@unread.get(topic), news) {
    (some(:update(earlier)), :update(later)) => :update(merged(earlier, later))
    else => news
  }
}

// The reader has missed the earlier update, so the later one tells of both changes. If they undo
// each other, it tells of the second, since someone may have read the first without marking it.
fn merged(earlier: Update, later: Update) -> Update {
  if earlier.was is some(first) and first != later.booking { return Update { ..later, was: first } }
  later
}

// Says that a topic has nothing to report any more. Its notice goes, unless it's an overrun, which
// stays in the past tense.
pub fn Inbox.close(edit self, topic: Topic) {
  last = @unread.get(topic) else return
  if topic is not :overrun(_, _) { return @remove(topic) }
  if last is :update(update) and update.stage is :overrun(minutes) {
    @unread[topic] = :update(Update { ..update, stage: :overran(minutes) })
  }
}

// A successor that has arrived since the reader got `seen` stays unread.
pub fn Inbox.mark_read(edit self, seen: Notice) {
  if @unread.get(seen.topic()) is some(latest) and latest.is_same_news(seen) {
    @remove(seen.topic())
  }
}

// `retain` keeps the others in the order that they came in.
fn Inbox.remove(edit self, topic: Topic) { @unread.retain((other, _) => other != topic) }

// Of two that rank the same, the one that has waited longer comes first.
pub fn Inbox.ranked(self) -> List<Notice> { @unread.values().sorted_by(news => news.rank()) }

pub fn Inbox.most_urgent(self) -> Notice? { try @ranked().first() }
