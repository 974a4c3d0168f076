// The terms in which the newsroom proves that its inbox keeps step with the appointments.
part of newsroom

spec fn is_standing_of(
  appointments: [Appointment],
  now: Minute,
  standing: Map<Text, Update>,
) -> Bool {
  (every row in appointments { standing.get(row.booking.id) == Update.of(row, now) })
    and every id, update in standing {
      any row in appointments { row.booking.id == id and update == Update.of(row, now) }
    }
}

// `latest` is where the notice's appointment stands, or none if its row has gone.
spec fn agrees(told: Update, latest: Update?) -> Bool {
  if told.stage is :overran(_) {
    return not (latest is some(update) and update.topic() == told.topic())
  }

  match latest {
    some(update) =>
      told.stage == update.stage and told.booking == update.booking and told.began == update.began
    none => told.stage is :removed | :cancelled
  }
}

spec fn agrees_with(standing: Map<Text, Update>, box: Inbox) -> Bool {
  every _, news in box.unread {
    if news is :update(told) { agrees(told, standing.get(told.booking.id)) }
  }
}

spec fn agrees_on(id: Text, latest: Update?, box: Inbox) -> Bool {
  every _, news in box.unread {
    if news is :update(told) and told.booking.id == id { agrees(told, latest) }
  }
}

spec fn keeps_warnings(before: Inbox, after: Inbox) -> Bool {
  after.unread.get(:file) == before.unread.get(:file)
    and after.unread.get(:saving) == before.unread.get(:saving)
}

spec fn changes_only_news_of(id: Text, before: Inbox, after: Inbox) -> Bool {
  every topic: Topic {
    topic == :appointment(id)
      or (topic is :overrun(booking, _) and booking.id == id)
      or after.unread.get(topic) == before.unread.get(topic)
  }
}

// An overrun that goes on has moved to its latest topic, and any other is kept.
spec fn follows_overrun(topic: Topic, news: Notice, latest: Update?, after: Inbox) -> Bool {
  if news is :update(told)
      and latest is some(update)
      and told.booking.id == update.booking.id
      and is_same_overrun(told, update) {
    after.unread.has(update.topic()) and (topic == update.topic() or not after.unread.has(topic))
  } else {
    keeps_overrun(topic, news, after)
  }
}

spec fn follows_overruns(standing: Map<Text, Update>, before: Inbox, after: Inbox) -> Bool {
  every topic, news in before.unread {
    if news is :update(told) {
      follows_overrun(topic, news, standing.get(told.booking.id), after)
    }
  }
}

// The update is an overrun or a missed booking that hasn't been announced, or it succeeds an unread
// notice.
spec fn is_owed(update: Update, before: Update?, box: Inbox) -> Bool {
  box.unread.has(:appointment(update.booking.id))
    or (update.stage is :overrun(_) | :missed
      and not (before is some(last) and last.is_same_news(update)))
}

proof fn told_if_unread(row: Appointment, now: Minute, standing: Map<Text, Update>, box: Inbox) {
  require agrees_with(standing, box), standing.get(row.booking.id) == Update.of(row, now)
  require box.unread.has(Update.of(row, now).topic())
  claim tells_of(row, now, box)
}

proof fn was_announced(
  row: Appointment,
  now: Minute,
  before: [Appointment],
  then: Minute,
  standing: Map<Text, Update>,
) {
  require is_standing_of(before, then, standing)
  claim if standing.get(row.booking.id) is some(last)
      and last.is_same_news(Update.of(row, now))
      and stage_of(row, now) is :overrun(minutes) {
    has_alike(before, row)
      and stage_of(row, then) is :overrun(earlier)
      and earlier / 5 == minutes / 5
  }
}
