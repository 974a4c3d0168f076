// The unread notices: at most one for each topic, which is the latest.
import ./notice { Notice, Topic, Update }

pub type Inbox {
  pub readonly unread: Map<Topic, Notice> = Map(),
  // The order that the topics came in. Keeping `unread` in that order would make each removal go
  // through all of it, and one save can remove every notice.
  places: Map<Topic, Int> = Map(),
  last_place: Int = 0,
}
  claim every topic, news in @unread { news.topic() == topic and @places.has(topic) }

// If the notice is an overrun, it's still unread, and its room, therapist, client and times are as
// they were. This compares them itself, so as not to rely on how topics are chosen.
pub spec fn keeps_overrun(topic: Topic, news: Notice, after: Inbox) -> Bool {
  if news is :update(earlier) and earlier.stage is :overrun(_) | :overran(_) {
    after.unread.get(topic) is some(:update(kept))
      and kept.stage is :overrun(_) | :overran(_)
      and kept.booking == earlier.booking
      and kept.began == earlier.began
  }
}

pub spec fn keeps_overruns(before: Inbox, after: Inbox) -> Bool {
  every topic, news in before.unread { keeps_overrun(topic, news, after) }
}

pub spec fn has_just_what_must_be_seen(before: Inbox, after: Inbox) -> Bool {
  every topic: Topic {
    after.unread.get(topic) == match before.unread.get(topic) {
      some(news) if not news.must_be_seen() => none
      untouched => untouched
    }
  }
}

pub spec fn changes_only(topic: Topic, before: Inbox, after: Inbox) -> Bool {
  every other: Topic {
    other == topic or after.unread.get(other) == before.unread.get(other)
  }
}

// The notices are the same, but for a timer's minutes. An overrun hasn't reached its next reminder.
pub spec fn has_only_ticked(seen: Notice, latest: Notice) -> Bool {
  (:update(earlier), :update(later)) = (seen, latest) else return seen == latest
  earlier.booking == later.booking
    and earlier.was == later.was
    and match (earlier.stage, later.stage) {
      (:ending(_), :ending(_)) => true
      (:overrun(a), :overrun(b)) => a / 5 == b / 5
      else => earlier.stage == later.stage
    }
}

pub fn Inbox.new() -> Inbox { Inbox {} }

// Adds a notice, in place of the one that it overtakes.
pub fn Inbox.post(edit self, news: Notice) {
  claim @unread.get(news.topic()) is some(kept) and match (kept, news) {
    (:update(told), :update(update)) => told
      == Update { ..update, was: told.was, is_undone: told.is_undone }
    else => kept == news
  }

  claim changes_only(news.topic(), old self, self)
  claim keeps_overruns(old self, self)

  topic = news.topic()
  @last_place += 1
  _ = @places.get_or_insert(topic, @last_place)
  @unread[topic] = match (@unread.get(topic), news) {
    (some(:update(earlier)), :update(later)) => :update(later.merged_with(earlier))
    else => news
  }
}

// Adds a corrected overrun. It takes the place in the order of the notice that its old topic had.
pub fn Inbox.post_correction(edit self, outdated: Topic, update: Update) {
  proved require outdated is :overrun(_, _) and outdated != update.topic()
  claim @unread.get(update.topic()) is some(:update(told))
    and told == Update { ..update, was: told.was, is_undone: told.is_undone }
  claim not @unread.has(outdated)
  claim every other: Topic {
    other == outdated or other == update.topic() or @unread.get(other) == (old @unread).get(other)
  }

  some(:update(earlier)) = @unread.get(outdated) else return @post(:update(update))
  topic = update.topic()
  var merged = update.merged_with(earlier)
  if @unread.get(topic) is some(:update(earliest)) { merged = merged.merged_with(earliest) }
  @unread[topic] = :update(merged)
  @places[topic] = @places[outdated]
  @remove(outdated)
}

// Says that a topic has nothing to report any more. Its notice goes, unless it's an overrun, which
// stays in the past tense.
pub fn Inbox.close(edit self, topic: Topic) {
  claim changes_only(topic, old self, self)
  claim keeps_overruns(old self, self)
  claim match (old @unread).get(topic) {
    some(:update(last)) if last.stage is :overrun(minutes) | :overran(minutes) =>
      @unread.get(topic) == Notice.update(Update { ..last, stage: :overran(minutes) })
    else => not @unread.has(topic)
  }

  last = @unread.get(topic) else return
  if topic is not :overrun(_, _) { return @remove(topic) }
  if last is :update(update) and update.stage is :overrun(minutes) {
    @unread[topic] = :update(Update { ..update, stage: :overran(minutes) })
  }
}

// A successor that has arrived since the reader got `seen` stays unread.
pub fn Inbox.dismiss(edit self, seen: Notice) {
  claim changes_only(seen.topic(), old self, self)
  claim @unread.get(seen.topic()) == match (old @unread).get(seen.topic()) {
    some(latest) if not has_only_ticked(seen, latest) => some(latest)
    else => none
  }

  if @unread.get(seen.topic()) is some(latest) and seen.covers(latest) { @remove(seen.topic()) }
}

// A notice that must be seen can only be dismissed by itself.
pub fn Inbox.clear(edit self) {
  claim has_just_what_must_be_seen(old self, self)

  @unread.retain((_, news) => news.must_be_seen())
  @places.retain((topic, _) => @unread.has(topic))
}

fn Inbox.remove(edit self, topic: Topic) {
  @unread.swap_remove(topic)
  @places.swap_remove(topic)
}

// Of two that rank the same, the one that has waited longer comes first.
pub fn Inbox.ranked(self) -> List<Notice> {
  @unread.values().sorted_by(news => (news.rank(), @places[news.topic()]))
}

pub fn Inbox.most_urgent(self) -> Notice? {
  claim (result is none) == @unread.is_empty()
  claim if result is some(top) {
    @unread.get(top.topic()) == top and every _, news in @unread { top.rank() <= news.rank() }
  }

  // However the ranks are chosen, no other news may stand in an overrun's way.
  claim every _, news in @unread {
    if news.is_overrun() { result is some(top) and top.is_overrun() }
  }

  try @ranked().first()
}
