// The terms of the board's claims: first what each key promises, and then what those share.
// `before` is always the board as the key found it.
part of board

// Enter or Escape goes back to the news, unless it's letting go of a hold.
spec fn Board.answers_release(self, before: Board) -> Bool {
  @keeps_notices_and_marks(before) and (before.line.is_held or @shows_most_urgent())
}

// r takes just the notice on the line, and leaves it if there's now more to it. An overrun has to
// be at its last page.
spec fn Board.answers_dismiss(self, before: Board, now: Duration, is_accepted: Bool) -> Bool {
  is_due = before.is_ready(now)
    and before.shown is :notice(seen)
    and (not seen.is_overrun() or before.is_at_last_page())
  is_accepted == is_due
    and if is_accepted {
      @takes_just(before, news => before.has_on_line(news))
        and identical(@newsroom.marks, before.newsroom.marks)
        and @shows_most_urgent()
    } else {
      @keeps_notices_and_marks(before)
    }
}

// c takes every notice that it can, and changes nothing that the timers go by.
spec fn Board.answers_clear(self, before: Board, now: Duration, is_accepted: Bool) -> Bool {
  is_due = before.is_ready(now)
    and any _, news in before.newsroom.inbox.unread { before.can_clear(news) }
  is_accepted == is_due
    and @newsroom.differs_only_in_inbox(before.newsroom)
    and if is_accepted {
      @takes_just(before, news => before.can_clear(news)) and @shows_most_urgent()
    } else {
      @keeps_notices_and_marks(before) and identical(@line, before.line)
    }
}

// Most notices can be cleared unseen. An overrun, a file problem, a failure to save or a missed
// booking can only be cleared where r would take it.
spec fn Board.can_clear(self, news: Notice) -> Bool {
  (news is :update(told) and told.stage is not :overrun(_) | :overran(_) | :missed)
    or (@has_on_line(news) and (not news.is_overrun() or @is_at_last_page()))
}

// a, s, d and u record one mark or undo, for a row whose whole booking is that of the entry or
// notice on the line. A notice has to be at its last page.
spec fn Board.answers_mark(
  self,
  before: Board,
  action: Action,
  now: Duration,
  is_accepted: Bool,
) -> Bool {
  if not is_accepted { return @keeps_notices_and_marks(before) }
  before.takes_marks
    and before.is_ready(now)
    and (before.shown is :entry(_, _) or before.is_at_last_page())
    and before.target is some(target)
    and is_about(before.shown, target.row)
    and before.newsroom.rows.value.has(target.row)
    and @newsroom.marks.has_recorded(before.newsroom.marks, action, target.row, before.newsroom.now)
}

// Each unread overrun still is, unless r, c or d was pressed once all of it had been on the line.
// After a mark or an undo, a newer overrun of the same session may stand in for it.
spec fn Board.spares_unread_overruns(self, before: Board, command: Command, now: Duration) -> Bool {
  every topic, news in before.newsroom.inbox.unread {
    keeps_overrun(topic, news, @newsroom.inbox)
      or (command is :mark(_) and @newsroom.still_tells(topic, news))
      or (command is :dismiss | :clear | :mark(:finish)
        and before.is_ready(now)
        and before.has_on_line(news)
        and before.is_at_last_page())
  }
}

// The line is at the first page of an unread notice that no other outranks, which is an overrun if
// there is one. With nothing unread, it has the timers.
spec fn Board.shows_most_urgent(self) -> Bool {
  unread = @newsroom.inbox.unread
  :notice(top) = @shown else return @shown is :timers and unread.is_empty()
  @line.page == 0 and unread.get(top.topic()) == top and every _, news in unread {
    top.rank() <= news.rank() and (top.is_overrun() or not news.is_overrun())
  }
}

// What has just come onto the line can't be dismissed for a second.
spec fn Board.gives_time_to_read(self, before: Board, now: Duration) -> Bool {
  @guarded_until == now + 1s or (@shown == before.shown and @guarded_until == before.guarded_until)
}

// The line isn't held, and its guarding second is over.
spec fn Board.is_ready(self, now: Duration) -> Bool { not @line.is_held and now >= @guarded_until }

spec fn Board.is_at_last_page(self) -> Bool { @line.page + 1 == @line.pages.size }

// The notice is the one on the line, in words that still say all that it does.
spec fn Board.has_on_line(self, news: Notice) -> Bool {
  @shown is :notice(seen) and seen.topic() == news.topic() and has_only_ticked(seen, news)
}

spec fn Board.keeps_notices_and_marks(self, before: Board) -> Bool {
  identical(@newsroom.inbox, before.newsroom.inbox)
    and identical(@newsroom.marks, before.newsroom.marks)
}

// The chosen notices have gone, and the rest are as they were.
spec fn Board.takes_just(self, before: Board, is_chosen: fn(Notice) -> Bool) -> Bool {
  every topic: Topic {
    @newsroom.inbox.unread.get(topic) == match before.newsroom.inbox.unread.get(topic) {
      some(news) if is_chosen(news) => none
      untouched => untouched
    }
  }
}

spec fn is_about(shown: Subject, row: Appointment) -> Bool {
  (shown is :entry(seen, _) and seen.booking == row.booking)
    or (shown is :notice(:update(told))
      and told.booking == row.booking
      and told.stage is not :overran(_))
}
