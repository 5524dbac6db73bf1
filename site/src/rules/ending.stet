// How the evening ends, given what you say outside the cinema.
import json { Json }
import ./evening { Evening }
import ./mind { Feeling }

pub table Parting | label: Str              | words: Str {
  ask             | "Ask for a second date" | "I'd like to do this again. As a date, I mean."
  friends         | "Offer to be friends"   | "That was fun. We make good film buddies."
  goodnight       | "Just say goodnight"    | "Well. Goodnight, then."
}

pub Parting is Json

pub table Ending     | title: Str              | is_romance: Bool {
  long_way_home      | "The Long Way Home"     | true
  second_date        | "A Second Date"         | true
  they_ask_first     | "They Ask First"        | true
  out_of_the_blue    | "Out of the Blue"       | true
  ask_me_again       | "Ask Me Again"          | false
  definite_maybe     | "A Definite Maybe"      | false
  to_be_continued    | "To Be Continued"       | false
  ships_in_the_night | "Ships in the Night"    | false
  one_that_got_away  | "The One That Got Away" | false
  film_club          | "A Film Club of Two"    | false
  kind_no            | "A Kind No"             | false
  just_a_film        | "Just a Film"           | false
  room_to_breathe    | "Room to Breathe"       | false
}

// Where things stood between you when the lights came up.
type Standing = apart | on_guard | unsure | sure | hand_in_hand

fn standing(date: Evening) -> Standing {
  if date.is_away() { return :apart }
  if date.is_guard_up() { return :on_guard }
  if date.is_holding_hands() { return :hand_in_hand }
  if date.now.sureness >= mind.sure { :sure } else { :unsure }
}

table outcome(where_things_stood: Standing, feeling: Feeling, parting: Parting) -> Ending {
  :apart        | _         | _          => :room_to_breathe
  _             | :friendly | :ask       => :kind_no
  _             | :friendly | :goodnight => :just_a_film
  _             | :smitten  | :friends   => :one_that_got_away
  _             | _         | :friends   => :film_club
  :hand_in_hand | _         | _          => :long_way_home
  _             | :curious  | :ask       => :definite_maybe
  _             | :curious  | :goodnight => :to_be_continued
  :on_guard     | :smitten  | :ask       => :ask_me_again
  :on_guard     | :smitten  | :goodnight => :ships_in_the_night
  :sure         | :smitten  | :ask       => :second_date
  :sure         | :smitten  | :goodnight => :they_ask_first
  :unsure       | :smitten  | :ask       => :out_of_the_blue
  :unsure       | :smitten  | :goodnight => :ships_in_the_night
}

pub fn of(date: Evening, parting: Parting) -> Ending {
  // No choice of words makes a romance with someone who has drawn away, or who only wants a friend.
  claim if date.is_away() or date.feeling() == :friendly { not result.is_romance }

  // If they're still away, the ending is the one that leaves them there, whatever you say.
  claim (result == :room_to_breathe) == date.is_away()

  // No ending tells of feelings that they don't have, or of a hand that you aren't holding.
  claim if result is :kind_no | :just_a_film { date.feeling() == :friendly }
  claim if result is :definite_maybe | :to_be_continued { date.feeling() == :curious }
  claim if result is :second_date | :they_ask_first {
    date.feeling() == :smitten and date.now.sureness >= mind.sure
  }

  claim if result is :out_of_the_blue | :ships_in_the_night {
    date.feeling() == :smitten and (date.now.sureness < mind.sure or date.is_guard_up())
  }

  // An admirer whose guard is up isn't ready to say yes, or to ask, however sure they are.
  spec is_guarded_admirer = date.feeling() == :smitten and not date.is_away() and date.is_guard_up()
  claim (result == :ask_me_again) == (is_guarded_admirer and parting == :ask)
  claim if is_guarded_admirer and parting == :goodnight { result == :ships_in_the_night }
  claim if date.is_guard_up() { not result.is_romance }

  claim if result == :one_that_got_away { date.feeling() == :smitten and parting == :friends }
  claim if result == :film_club { date.feeling() != :smitten and parting == :friends }
  claim if result.is_romance { date.feeling() == :smitten }
  claim if result == :long_way_home { date.is_holding_hands() and parting != :friends }

  // Any other admirer who's still beside you says yes.
  claim if parting == :ask and date.feeling() == :smitten and not date.is_away() {
    result.is_romance or is_guarded_admirer
  }

  outcome(standing(date), date.feeling(), parting)
}

// An ending goes by how things stood when the lights came up, so it tells of no earlier feeling.
pub table story(ending: Ending) -> Str {
  :long_way_home      => "Neither of you has let go since the credits. You pass your corner, and then theirs, and nobody mentions it."
  :second_date        => "“Yes,” they say, before you have quite finished. Then they say it again, in case you missed it."
  :they_ask_first     => "You get four steps. “Wait,” they say. “There's a sequel on Thursday. It's meant to be even worse.”"
  :out_of_the_blue    => "They hadn't dared to hope. They say “What?”, and walk into a bollard. The yes arrives by text at ten past two."
  :ask_me_again       => "They very nearly say it. You watch it get as far as their teeth. “Ask me again,” they say. “Not tonight. But do.”"
  :definite_maybe     => "They think about it properly, which you find you like. “Coffee,” they say. “Somewhere with the lights on. Then we'll see.”"
  :to_be_continued    => "They nod, and wait a moment longer than they need to. Nothing has been decided, in either direction."
  :ships_in_the_night => "“Yes. Goodnight,” they say. You each look back once, about three seconds apart."
  :one_that_got_away  => "“Buddies!” they say, very brightly. They keep the ticket stub for years."
  :film_club          => "Their shoulders come down an inch. By the next lamp post you have a list of eleven more terrible films."
  :kind_no            => "“I'm really glad you asked,” they say, “and it's a no.” It stings, and then it's all right. They still want to know what you made of the ending."
  :just_a_film        => "They wave from the bus stop, humming the theme. It is the wave that they would give any friend."
  :room_to_breathe    => "They are still a step away, and you leave the step where it is. “Thanks for the film,” they say, and take the early bus."
}
