// What this browser remembers from one evening to the next.
import json { Json }
import storage
import ./rules/ending { Ending }

// Endings are kept by name, so that one can be added or dropped without losing the rest.
// `blind_dates` has each blind ticket that you've finished, and whether you read it without a
// mistake the first time.
data Keepsakes {
  endings: List<Text> = [],
  look: Int = 0,
  is_muted: Bool = false,
  blind_dates: Map<Int, Bool> = Map(),
  shows_warnings: Bool = false,
}

Keepsakes is Json

live saved = storage.slot("keepsakes", Keepsakes {})

pub live look_seed = @saved.value.look
pub live is_muted = @saved.value.is_muted
pub live shows_warnings = @saved.value.shows_warnings
pub live endings_found = Ending.all.filter(found => @saved.value.endings.has(found.name))
pub live blind_dates_finished = @saved.value.blind_dates.size
pub live blind_dates_flawless = @saved.value.blind_dates.count((_, is_flawless) => is_flawless)

pub fn remember(found: Ending) {
  @saved.change(it => if not it.endings.has(found.name) { it.endings.push(found.name) })
}

pub fn count_blind_date(ticket: Int, is_flawless: Bool) {
  @saved.change(it => if not it.blind_dates.has(ticket) { it.blind_dates[ticket] = is_flawless })
}

pub fn change_look() {
  // Tickets are positive, so this is never your companion's seed.
  seed = -Random.below(1_000_000)
  @saved.change(it => it.look = seed)
}

pub fn set_muted(is_muted: Bool) { @saved.change(it => it.is_muted = is_muted) }

pub fn set_warnings(are_on: Bool) { @saved.change(it => it.shows_warnings = are_on) }
