// Follows the appointments and the clock, and turns each change into a notice.
import ./appointment { Appointment, Minute }
import ./day_file { Reading, has_distinct_ids }
import ./inbox { Inbox, changes_only, keeps_overruns }
import ./notice { Notice, Update }

pub type Newsroom {
  pub readonly appointments: List<Appointment> = [],
  pub readonly problem: Text? = none,
  pub readonly now: Minute,
  pub readonly inbox: Inbox = Inbox.new(),
  // Where each appointment stood at the last review, by its id.
  standing: Map<Text, Update> = Map(),
}
  claim has_distinct_ids(@appointments)

// At the start, only what someone has to act on is news.
pub fn Newsroom.new(reading: Reading, now: Minute) -> Newsroom {
  var newsroom = Newsroom { now }
  for current in reading.appointments {
    update = Update.of(current, now)
    if update.stage is :booked | :started(_) { newsroom.standing[current.booking.id] = update }
  }

  newsroom.follow(reading, now)
  newsroom
}

// `reading` is none if the file hasn't changed.
pub fn Newsroom.follow(edit self, reading: Reading?, now: Minute) {
  claim keeps_overruns(old @inbox, @inbox)
  claim @now == now
  claim if reading is none { @appointments == old @appointments }

  // A new mistake in the file is reported, and no mistake stops a timer.
  claim if reading is some(changed) {
    @problem == changed.problem
      and if changed.problem is some(text) {
        (old @problem == text or @inbox.unread.get(:file) == Notice.trouble(text))
          and every known in old @appointments {
            if known.status is :started(_) { changed.spares(known, @appointments) }
          }
      } else {
        @appointments == changed.appointments
      }
  }

  if reading is none and now == @now { return }
  @now = now
  if reading is some(changed) {
    @appointments = changed.applied_to(@appointments)
    if changed.problem != @problem { report_problem(edit @inbox, changed.problem) }
    @problem = changed.problem
  }

  @review()
}

pub fn Newsroom.mark_read(edit self, seen: Notice) {
  claim changes_only(seen.topic(), old @inbox, @inbox)

  @inbox.mark_read(seen)
}

fn Newsroom.review(edit self) {
  claim keeps_overruns(old @inbox, @inbox)
  claim @inbox.unread.get(:file) == (old @inbox).unread.get(:file)

  var standing = Map<Text, Update>()
  for current in @appointments {
    update = Update.of(current, @now)
    report(edit @inbox, @standing.get(current.booking.id), update)
    standing[current.booking.id] = update
  }

  for id, last in @standing {
    if not standing.has(id) { report_removal(edit @inbox, last) }
  }

  @standing = standing
}

fn report_problem(edit box: Inbox, problem: Text?) {
  if problem is some(text) { box.post(:trouble(text)) } else { box.close(:file) }
}

fn report(edit box: Inbox, before: Update?, update: Update) {
  claim keeps_overruns(old box, box)

  if before is some(last) and last.topic() != update.topic() { box.close(last.topic()) }

  // An overrun overtakes the appointment's other news, even from before its row was last deleted.
  if update.stage is :overrun(_) { box.close(:appointment(update.booking.id)) }

  // An unread notice is brought up to date even by a change that isn't news.
  if is_news(before, update) or box.unread.has(update.topic()) {
    was = if before is some(last) and is_rebooking(last, update) { last.booking } else { none }
    box.post(:update(Update { ..update, was }))
  }
}

fn is_news(before: Update?, update: Update) -> Bool {
  last = before else return update.stage is not :done | :cancelled | :missed

  // At midnight the clock starts again, and yesterday's bookings seem to lie ahead.
  if last.stage is :late | :missed and update.stage is :booked {
    return last.booking != update.booking
  }

  not last.is_same_news(update)
}

// The row of a session that's done can only be reused, and not moved.
fn is_rebooking(last: Update, update: Update) -> Bool {
  last.booking != update.booking and last.stage is not :done
}

fn report_removal(edit box: Inbox, last: Update) {
  claim keeps_overruns(old box, box)

  match last.stage {
    // Tidying the file isn't news, but an unread cancellation still is.
    :done | :missed => box.close(last.topic())
    :cancelled => {}
    else => report(edit box, last, Update { stage: :removed, booking: last.booking })
  }
}
