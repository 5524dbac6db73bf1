// The browser keeps one evening, the latest played. It has only your moves, and none of their
// feelings.
import json { Json }
import storage
import widgets/toasts
import ./rules/diary { Diary }
import ./tickets { Ticket }

// This is the form that's in people's browsers, so it has a Ticket's fields and not a Ticket. The
// oldest saves have no `is_blind`.
data Kept { ticket: Int, diary: Diary, is_blind: Bool = false }
Kept is Json

fn Kept.is_for(self, ticket: Ticket) -> Bool {
  ticket == Ticket { number: @ticket, is_blind: @is_blind }
}

const key = "evening"

// `on.outside_change` hears of another tab's moves.
pub helper slot(on.outside_change) {
  // Stet's notice of a failed save would cover the buttons after every move, so `keep` says it
  // once.
  live saved =
    storage.slot<Kept?>(key, none, shows_notice: false, on.outside_change: on.outside_change())

  pub fn diary_for(ticket: Ticket) -> Diary? {
    // After a failed save, the slot still holds an evening that the browser doesn't.
    if @saved.has_failed { return none }
    found = try @saved.value
    if found.is_for(ticket) { found.diary } else { none }
  }

  pub fn keep(ticket: Ticket, played: Diary) {
    had_failed = @saved.has_failed
    @saved.set(Kept { ticket: ticket.number, diary: played, is_blind: ticket.is_blind })
    if not @saved.has_failed { return }

    // Going back to an older save would take back a gesture.
    discard()
    if not had_failed {
      toasts.show("This browser can't keep the evening, so a reload will lose it.")
    }
  }

  pub fn discard() { _ = Storage.set(:local, key, none) }
}
