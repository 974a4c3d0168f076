// Follows the appointments, their marks and the clock, and turns each change into a notice.
part newsroom_terms

import ./appointment { Appointment, Booking, Minute }
import ./day_file { Reading, has_distinct_ids }
import ./inbox { Inbox, changes_only, has_just_what_must_be_seen, keeps_overrun, keeps_overruns }
import ./marks { Action, Marks }
import ./notice { Notice, Topic, Update, stage_of }

pub type Newsroom {
  // What the desk has written. The view copies the board at each event, and can share these.
  pub readonly rows: Frozen<List<Appointment>>,
  pub readonly marks: Marks,
  // The rows with their marks applied, which is what every timer, report and notice goes by.
  pub readonly appointments: List<Appointment> = [],
  pub readonly problem: Text? = none,
  is_saving_stuck: Bool = false,
  pub readonly now: Minute,
  pub readonly inbox: Inbox = Inbox.new(),
  // Where each appointment stood at the last review, by its id.
  standing: Map<Text, Update> = Map(),
}
  claim @appointments == @marks.applied_to_all(@rows.value)
  claim has_distinct_ids(@appointments)
  claim is_standing_of(@appointments, @now, @standing)
  claim agrees_with(@standing, @inbox)
  // No unread notice is out of date.
  claim every _, news in @inbox.unread {
    is_true_now(news, @appointments, @problem, @is_saving_stuck, @now)
  }

// An overrun is in the past tense only if it has ended, and a row that has gone is removed or
// cancelled. Any other notice gives its row's booking and stage as they are at this minute.
spec fn is_true_now(
  news: Notice,
  appointments: [Appointment],
  problem: Text?,
  is_saving_stuck: Bool,
  now: Minute,
) -> Bool {
  match news {
    :trouble(text) => problem == text
    :unsaved => is_saving_stuck
    :update(told) if told.stage is :overran(_) => every row in appointments {
      Update.of(row, now).topic() != told.topic()
    }
    :update(told) => (told.stage is :removed | :cancelled
        or any row in appointments { row.booking == told.booking })
      and every row in appointments {
        if row.booking.id == told.booking.id {
          told.booking == row.booking and told.stage == stage_of(row, now)
        }
      }
  }
}

spec fn tells_of(row: Appointment, now: Minute, box: Inbox) -> Bool {
  box.unread.get(Update.of(row, now).topic()) is some(:update(told))
    and told.booking == row.booking
    and told.stage == stage_of(row, now)
}

// "started 10:00" and "started" are alike if the booked start is 10:00.
spec fn has_alike(appointments: [Appointment], row: Appointment) -> Bool {
  any known in appointments { known.booking == row.booking and known.status == row.status }
}

// Nobody came, and the whole of the booked time has passed.
spec fn is_missed(row: Appointment, now: Minute) -> Bool {
  row.status is :booked and row.booking.start + row.booking.length <= now
}

// The notice told of a running overrun, and the row is that same session, still overrunning. It may
// have been corrected, but not in both its client and its booked start.
spec fn goes_on_in(news: Notice, row: Appointment, now: Minute) -> Bool {
  news is :update(told)
    and told.stage is :overrun(_)
    and stage_of(row, now) is :overrun(_)
    and told.booking.id == row.booking.id
    and not (told.booking.client != row.booking.client and told.booking.start != row.booking.start)
}

// Each overrun that was unread still is, unless its session goes on overrunning, and an unread
// notice says so.
pub spec fn Newsroom.drops_no_overrun(self, before: Inbox) -> Bool {
  every topic, news in before.unread { @still_tells(topic, news) }
}

pub spec fn Newsroom.still_tells(self, topic: Topic, news: Notice) -> Bool {
  keeps_overrun(topic, news, @inbox)
    or any row in @appointments { goes_on_in(news, row, @now) and tells_of(row, @now, @inbox) }
}

// Nothing differs but the unread notices: no row, mark or time, nor what new changes are told
// against.
pub spec fn Newsroom.differs_only_in_inbox(self, before: Newsroom) -> Bool {
  identical(self, Newsroom { ..before, inbox: @inbox })
}

// At the start, only what someone has to act on is news.
pub fn Newsroom.new(reading: Reading, now: Minute, saved: Marks = Marks.new()) -> Newsroom {
  claim result.rows.value == reading.appointments and result.now == now
  claim result.marks.outlast(saved, reading)
  claim if reading.problem is some(text) { result.inbox.unread.get(:file) == Notice.trouble(text) }
  claim every row in result.appointments {
    if stage_of(row, now) is :overrun(_) or is_missed(row, now) { tells_of(row, now, result.inbox) }
  }

  var kept = saved
  kept.follow(reading)
  appointments = kept.applied_to_all(reading.appointments)

  var known = Map<Text, Update>()
  for current in appointments {
    invariant every id, update in known {
      update.booking.id == id and update.stage is :booked | :started(_)
    }

    update = Update.of(current, now)
    if update.stage is :booked | :started(_) { known[current.booking.id] = update }
  }

  var box = Inbox.new()
  report_problem(edit box, reading.problem)
  standing = review(edit box, known, appointments, now)
  Newsroom {
    rows: Frozen.of(reading.appointments),
    marks: kept,
    appointments,
    problem: reading.problem,
    now,
    inbox: box,
    standing,
  }
}

// `reading` is none if the file hasn't changed.
pub fn Newsroom.follow(edit self, reading: Reading?, now: Minute) {
  claim @drops_no_overrun(old @inbox)
  claim @now == now
  claim if reading is none { @appointments == old @appointments }
  claim if reading is some(changed) {
    @marks.outlast(old @marks, changed)
  } else {
    identical(@marks, old @marks)
  }

  // A new mistake in the file is reported, and no mistake stops a timer.
  claim if reading is some(changed) {
    @problem == changed.problem
      and if changed.problem is some(text) {
        (old @problem == text or @inbox.unread.get(:file) == Notice.trouble(text))
          and every known in old @rows.value {
            if (old @marks).applied_to(known).status is :started(_) {
              changed.spares(known, @rows.value)
            }
          }
      } else {
        @rows.value == changed.appointments
      }
  }

  claim if reading is some(changed) {
    every row in changed.appointments {
      changed.repeated_ids.has(row.booking.id) or @rows.value.has(row)
    }
  }

  // An overrun is announced when it begins, and again at each fifth minute.
  claim every row in @appointments {
    if stage_of(row, now) is :overrun(minutes) {
      tells_of(row, now, @inbox)
        or (has_alike(old @appointments, row)
          and stage_of(row, old @now) is :overrun(earlier)
          and earlier / 5 == minutes / 5)
    }
  }

  // An unread overrun that goes on has one notice, which is up to date, and leaves no other behind.
  claim every topic, news in old @inbox.unread {
    every row in @appointments {
      if goes_on_in(news, row, now) {
        tells_of(row, now, @inbox)
          and (topic == Update.of(row, now).topic() or not @inbox.unread.has(topic))
      }
    }
  }

  // A missed booking is told, unless the very same row was there and missed the last time.
  claim every row in @appointments {
    if is_missed(row, now) {
      tells_of(row, now, @inbox) or (has_alike(old @appointments, row) and is_missed(row, old @now))
    }
  }

  // An outdated notice gets a successor, and doesn't just go.
  claim every row in @appointments {
    if (old @inbox).unread.has(:appointment(row.booking.id)) { tells_of(row, now, @inbox) }
  }

  prove every row: Appointment {
    if @standing.get(row.booking.id) is some(last)
        and last.is_same_news(Update.of(row, now))
        and stage_of(row, now) is :overrun(minutes) {
      has_alike(@appointments, row)
        and stage_of(row, @now) is :overrun(earlier)
        and earlier / 5 == minutes / 5
    }
  } by {
    was_announced(row, now, @appointments, @now, @standing)
  }

  prove every row in @appointments {
    if @inbox.unread.has(:appointment(row.booking.id)) { tells_of(row, @now, @inbox) }
  }

  if reading is none and now == @now { return }
  @now = now
  if reading is some(changed) {
    @rows = Frozen.of(changed.applied_to(@rows.value, running_sessions(@appointments)))
    @marks.follow(changed)
    @appointments = @marks.applied_to_all(@rows.value)
    if changed.problem != @problem { report_problem(edit @inbox, changed.problem) }
    @problem = changed.problem
  }

  prove changes_only(:file, old @inbox, @inbox)
  @standing = review(edit @inbox, @standing, @appointments, now)
  prove follows_overruns(@standing, old @inbox, @inbox)
}

pub fn Newsroom.dismiss(edit self, seen: Notice) {
  claim changes_only(seen.topic(), old @inbox, @inbox)

  @inbox.dismiss(seen)
}

pub fn Newsroom.clear(edit self) {
  claim has_just_what_must_be_seen(old @inbox, @inbox)

  @inbox.clear()
}

// Makes the notices that the same change in the file would.
pub fn Newsroom.mark(edit self, action: Action, row: Appointment) {
  proved require @marks.allows(action, row)
  claim @marks.has_recorded(old @marks, action, row, @now)
  claim @drops_no_overrun(old @inbox)

  // An outdated notice gets an unread successor, unless that's the key's own "Started" or "Done".
  claim every current in @appointments {
    if (old @inbox).unread.has(:appointment(current.booking.id)) {
      tells_of(current, @now, @inbox)
        or (current.booking.id == row.booking.id
          and action is :start | :finish
          and stage_of(current, @now) is :started(_) | :done)
    }
  }

  @marks.record(action, row, @now)
  @appointments = @marks.applied_to_all(@rows.value)
  @standing = review(edit @inbox, @standing, @appointments, @now)

  // Whoever pressed the key knows this already.
  topic = Topic.appointment(row.booking.id)
  if action is :start | :finish
      and @inbox.unread.get(topic) is some(:update(told))
      and told.stage is :started(_) | :done
      and told.was is none {
    @inbox.close(topic)
  }

  // They may not be the one who read this warning.
  if @is_saving_stuck { @inbox.post(:unsaved) }
}

pub fn Newsroom.forget_marks(edit self) {
  claim @drops_no_overrun(old @inbox)
  claim every row in @appointments {
    if (old @inbox).unread.has(:appointment(row.booking.id)) { tells_of(row, @now, @inbox) }
  }

  @marks = Marks.new()
  @appointments = @marks.applied_to_all(@rows.value)
  @standing = review(edit @inbox, @standing, @appointments, @now)
}

pub fn Newsroom.follow_saving(edit self, is_stuck: Bool) {
  claim @inbox.unread.has(:saving)
    == (is_stuck and (not old @is_saving_stuck or (old @inbox).unread.has(:saving)))
  claim changes_only(:saving, old @inbox, @inbox)

  if is_stuck == @is_saving_stuck { return }
  @is_saving_stuck = is_stuck
  if is_stuck { @inbox.post(:unsaved) } else { @inbox.close(:saving) }
}

fn running_sessions(appointments: [Appointment]) -> Set<Booking> {
  Set.of(appointments.filter(known => known.status is :started(_)).map(known => copy known.booking))
}

// Reports what has changed since `before`, and returns where each appointment now stands.
fn review(
  edit box: Inbox,
  before: Map<Text, Update>,
  appointments: [Appointment],
  now: Minute,
) -> Map<Text, Update> {
  proved require has_distinct_ids(appointments) and agrees_with(before, box)
  proved require every id, last in before { last.booking.id == id }
  claim follows_overruns(result, old box, box)
  claim keeps_warnings(old box, box)
  claim is_standing_of(appointments, now, result)
  claim agrees_with(result, box)
  claim every row in appointments {
    if is_owed(Update.of(row, now), before.get(row.booking.id), old box) { tells_of(row, now, box) }
  }

  var standing = Map<Text, Update>()
  for done, current in appointments {
    invariant follows_overruns(standing, old box, box)
    invariant keeps_warnings(old box, box)
    invariant is_standing_of(appointments[..done], now, standing)
    invariant every id, update in standing {
      update.booking.id == id
        and if is_owed(update, before.get(id), old box) { box.unread.has(update.topic()) }
    }

    invariant every id: Text {
      standing.has(id) or box.unread.get(:appointment(id)) == (old box).unread.get(:appointment(id))
    }

    invariant every topic, news in (old box).unread {
      if news is :update(told) and not standing.has(told.booking.id) {
        box.unread.get(topic) == news
      }
    }

    invariant every _, news in box.unread {
      if news is :update(told) {
        agrees(told, standing.get(told.booking.id) else before.get(told.booking.id))
      }
    }

    prove not standing.has(current.booking.id)
    update = Update.of(current, now)
    report(edit box, before.get(current.booking.id), update)
    standing[current.booking.id] = update
  }

  for id, last in before {
    invariant every kept, update in standing {
      if is_owed(update, before.get(kept), old box) { box.unread.has(update.topic()) }
    }

    invariant follows_overruns(standing, old box, box)
    invariant keeps_warnings(old box, box)
    invariant every _, news in box.unread {
      if news is :update(told) {
        agrees(told, standing.get(told.booking.id) else _rest.get(told.booking.id))
      }
    }

    if not standing.has(id) { report_removal(edit box, last) }
  }

  prove every row in appointments {
    if is_owed(Update.of(row, now), before.get(row.booking.id), old box) { tells_of(row, now, box) }
  } by {
    prove standing.get(row.booking.id) == Update.of(row, now)
    prove box.unread.has(Update.of(row, now).topic())
    told_if_unread(row, now, standing, box)
  }

  standing
}

fn report_problem(edit box: Inbox, problem: Text?) {
  if problem is some(text) { box.post(:trouble(text)) } else { box.close(:file) }
}

fn report(edit box: Inbox, before: Update?, update: Update) {
  proved require if before is some(last) { last.booking.id == update.booking.id }
  proved require update.stage is not :overran(_) and agrees_on(update.booking.id, before, box)
  claim agrees_on(update.booking.id, update, box)
  claim if is_owed(update, before, old box) { box.unread.has(update.topic()) }
  claim changes_only_news_of(update.booking.id, old box, box)
  claim every topic, news in (old box).unread { follows_overrun(topic, news, update, box) }

  was = if before is some(last) and is_rebooking(last, update) { last.booking } else { none }
  var told = Update { ..update, was }

  // An overrun overtakes the appointment's other news, even from before its row was last deleted.
  other_news = Topic.appointment(update.booking.id)
  if update.stage is :overrun(_) and box.unread.get(other_news) is some(:update(earlier)) {
    told = told.merged_with(earlier)
    box.close(other_news)
  }

  if before is some(last) and last.topic() != update.topic() {
    if is_same_overrun(last, update) { return box.post_correction(last.topic(), told) }
    box.close(last.topic())
  }

  // An unread notice is brought up to date even by a change that isn't news.
  if is_news(before, update) or box.unread.has(update.topic()) { box.post(:update(told)) }
}

fn is_news(before: Update?, update: Update) -> Bool {
  last = before else return update.stage is not :done | :cancelled

  // At midnight the clock starts again, and yesterday's bookings seem to lie ahead.
  if last.stage is :late | :missed and update.stage is :booked {
    return last.booking != update.booking
  }

  not last.is_same_news(update)
}

// The file can't show whether a running session's row was corrected or reused. It's taken as reused
// only if one save changes both its client and its booked start.
fn is_same_overrun(last: Update, update: Update) -> Bool {
  (last.stage, update.stage) is (:overrun(_), :overrun(_))
    and (last.booking.client == update.booking.client or last.booking.start == update.booking.start)
}

// The row of a session that's done can only be reused, and not moved.
fn is_rebooking(last: Update, update: Update) -> Bool {
  last.booking != update.booking and last.stage is not :done
}

fn report_removal(edit box: Inbox, last: Update) {
  proved require agrees_on(last.booking.id, last, box)
  claim agrees_on(last.booking.id, none, box)
  claim changes_only_news_of(last.booking.id, old box, box)
  claim keeps_overruns(old box, box)

  match last.stage {
    // Tidying the file isn't news, but an unread cancellation still is.
    :done | :missed => box.close(last.topic())
    :cancelled => {}
    else => report(edit box, last, Update { stage: :removed, booking: last.booking })
  }
}
