import ./gestures { Gesture, Scene }
import ./helpers { eager, play, play_keys, shy, staged, with_manner }

fn endings_of(date: Evening) -> List<Ending> { Parting.all.map(parting => of(date, parting)) }

test "an evening of sitting still ends by how they arrived" {
  expect endings_of(staged(:friendly, [:dull])) == [:kind_no, :film_club, :just_a_film]
  expect endings_of(staged(:curious, [:dull])) == [:definite_maybe, :film_club, :to_be_continued]
  expect endings_of(staged(:smitten, [:dull]))
    == [:out_of_the_blue, :one_that_got_away, :ships_in_the_night]
}

test "making yourself clear changes the ending, and so does holding hands" {
  var date = staged(:smitten, List.filled(10, Scene.romance))
  play(edit date, List.filled(6, some(Gesture.lean)) + [none, :rest])
  expect endings_of(date) == [:second_date, :one_that_got_away, :they_ask_first]
  play(edit date, [:offer])
  expect endings_of(date) == [:long_way_home, :one_that_got_away, :long_way_home]
}

test "if they're away when the lights come up, no words change that" {
  var date = staged(each(Feeling.friendly, :curious, :smitten), [:silence])
  play(edit date, [:lean])
  expect endings_of(date) == List.filled(3, Ending.room_to_breathe)
}

test "an ending's story is true of someone who was won only in the last shot" {
  var late = staged(:curious, List.filled(12, Scene.romance) + [:joke, :fright, :dull])
  play(edit late, List.filled(12, some(Gesture.glance)) + [:glance, :lean, :popcorn])
  expect late.beats().all(beat => beat.feeling == :curious) and of(late, :ask) == :second_date
  expect not story(:second_date).contains("middle of the film")
}

test "an ending's story is true of an admirer who has cooled to a friend" {
  var cooled = staged(:smitten, List.filled(20, Scene.silence))
  play(edit cooled, [:lean, none, none, :rest, none, none, none, none, :lean])
  play(edit cooled, List<Gesture?>.filled(11, none))
  expect of(cooled, :goodnight) == :just_a_film
  expect not story(:just_a_film).contains("For them it was a film")
}

fn on_asking(ticket: Int, manner: mind.Manner, keys: Str) -> Ending {
  of(with_manner(ticket, manner, keys), :ask)
}

test on_asking {
  2, :guarded, ""                  => :ask_me_again
  2, :straightforward, ""          => :out_of_the_blue
  2, :guarded, "1144.33..31234.4"  => :ask_me_again
  2, :guarded, "1144.33..31234.43" => :out_of_the_blue
  2, :guarded, "1...36.3.3"        => :definite_maybe
  4, :affectionate, "11...1.1.1.1" => :kind_no
}

test "an admirer whose guard is up doesn't ask first, however sure they are" {
  scenes = List.filled(8, Scene.romance) + [:joke, :fright, :dull, :romance, :fright]
  whims = List.filled(11, shy) + [eager] + List.filled(12, shy)
  var date =
    staged(:smitten, scenes + List.filled(11, Scene.silence), whims: whims, manner: :guarded)

  // They let their guard down, are warmed in every way that there is, and draw away twice.
  play_keys(edit date, "33.3.3.." + "1321" + "446..3......")
  expect date.is_over and date.now.sureness == 77 and date.is_guard_up()
  expect endings_of(date) == [:ask_me_again, :one_that_got_away, :ships_in_the_night]
}
