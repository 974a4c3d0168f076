// The terms in which the newsroom proves that its inbox keeps step with the appointments.
part of newsroom

spec fn is_standing_of(
  appointments: [Appointment],
  now: Minute,
  standing: Map<Text, Update>,
) -> Bool {
  (every row in appointments { standing.get(row.booking.id) == Update.of(row, now) })
    and every id, update in standing {
      any row in appointments { row.booking.id == id and update == Update.of(row, now) }
    }
}

// `latest` is where the notice's appointment stands, or none if its row has gone.
spec fn agrees(told: Update, latest: Update?) -> Bool {
  told.stage is :overran(_) or match latest {
    some(update) =>
      told.stage == update.stage and told.booking == update.booking and told.began == update.began
    none => told.stage is :removed | :cancelled
  }
}

spec fn agrees_with(standing: Map<Text, Update>, box: Inbox) -> Bool {
  every _, news in box.unread {
    if news is :update(told) { agrees(told, standing.get(told.booking.id)) }
  }
}

spec fn agrees_on(id: Text, latest: Update?, box: Inbox) -> Bool {
  every _, news in box.unread {
    if news is :update(told) and told.booking.id == id { agrees(told, latest) }
  }
}

spec fn changes_only_news_of(id: Text, before: Inbox, after: Inbox) -> Bool {
  every topic: Topic {
    topic == :appointment(id)
      or (topic is :overrun(booking, _) and booking.id == id)
      or after.unread.get(topic) == before.unread.get(topic)
  }
}
