// A person's own calls, sorted by what they have to do next.
import server/backend { Now, User }
import ./access
import ./shown_calls { ShownCall }
import ./state { State }

// Each list has the earliest day first.
pub data Agenda {
  to_answer: List<ShownCall>,
  to_complete: List<ShownCall>,
  coming_up: List<ShownCall>,
  waiting: List<ShownCall>,
}

export query current(user: User, db: State, now: Now) -> Agenda {
  unfinished = access.own_calls(db, user).filter(((_, call)) => not call.is_finished())
  shown = shown_calls.all(db, user, unfinished, db.today(now))
  requested = shown.filter(call => call.terms.status is :requested)
  approved = shown.filter(call => call.terms.status is :approved)
  Agenda {
    to_answer: requested.filter(call => call.actions.has(:approve)),
    to_complete: approved.filter(call => call.actions.has(:complete)),
    coming_up: approved.filter(call => not call.actions.has(:complete)),
    waiting: requested.filter(call => not call.actions.has(:approve)),
  }
}

// The calls that are over, with the latest day first.
export query history(user: User, db: State, now: Now) -> List<ShownCall> {
  finished = access.own_calls(db, user).filter(((_, call)) => call.is_finished())
  shown_calls.all(db, user, finished.reversed(), db.today(now))
}
