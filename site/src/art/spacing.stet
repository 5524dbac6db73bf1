// How far apart the two of you are drawn once you're out of the cinema.
import ../rules/ending { Ending, Parting }
import ../rules/evening { Evening }
import ../rules/sight { Sight }

// Each of you is this far from the middle of the pavement.
pub table Spacing | offset: Int {
  hand_in_hand    | 52
  close           | 62
  polite          | 88
  apart           | 150
}

claim 0
  < Spacing.hand_in_hand.offset
  < Spacing.close.offset
  < Spacing.polite.offset
  < Spacing.apart.offset

pub fn at_the_corner(seen: Sight) -> Spacing {
  claim (result == :apart) == seen.is_away()
  claim (result == :hand_in_hand) == seen.is_holding_hands()

  if seen.is_away() { :apart } else if seen.is_holding_hands() { :hand_in_hand } else { :polite }
}

pub table on_the_way_home(outcome: Ending) -> Spacing {
  :long_way_home                          => :hand_in_hand
  :second_date or :they_ask_first or :definite_maybe => :close
  :room_to_breathe or :ships_in_the_night => :apart
  else                                    => :polite
}

// Nothing that you say brings back someone who has drawn away, gets you close to someone who only
// wants a friend, or puts their hand in yours.
pub proof fn words_close_no_gap(date: Evening, parting: Parting) {
  spec drawn = on_the_way_home(ending.of(date, parting))
  claim if date.is_away() { drawn == :apart }
  claim if date.feeling() == :friendly { drawn.offset >= Spacing.polite.offset }
  claim if drawn == :hand_in_hand { date.is_holding_hands() }
}
