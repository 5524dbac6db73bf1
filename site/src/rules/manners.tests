// Whole evenings with each manner.
import ./beat { Beat }
import ./companion { Habit }
import ./evening
import ./gestures { says }
import ./helpers { play, shots_where, staged, with_manner }
import ./mind { Feeling, Manner }

fn is_meant(beat: Beat) -> Bool { beat.signal?.is_meant else false }

test "with their guard up, an admirer means only what the film excuses perfectly" {
  date = with_manner(2, :guarded, "")
  expect date.companion.name == "Indy" and date.feeling() == :smitten and date.is_guard_up()
  expect shots_where(date, is_meant) == [2, 4, 6, 11, 13, 14, 17]
  expect date.beats().all(beat => not beat.they_took_a_risk())
}

test "a guard comes down at 30 sure, and goes back up below it" {
  date = with_manner(2, :guarded, "1144.33..31234.4")
  beats = date.beats()
  expect beats[0].move?.reaction == some(:noticed)
  expect beats[..13].all(beat => beat.event is none) and beats[13].event == some(:huddled)
  expect beats[11].sureness == 27 and beats[12].sureness == 33
  expect beats[16].their_gesture() == some(:lean) and beats[16].sureness == 28
  expect shots_where(date, beat => not beat.is_guard_up) == [14, 15, 16, 17] and date.is_guard_up()

  // The gesture that brings it down is itself only noticed.
  expect beats[12].move?.reaction == some(:noticed)
}

test "it stays down if you answer the risk that they then take" {
  date = with_manner(2, :guarded, "1144.33..31234.43")
  expect date.past[16].move?.reaction == some(:returned)
  expect date.now.sureness == 34 and not date.is_guard_up()
}

test "being given room warms someone guarded, but their guard then needs 60" {
  date = with_manner(2, :guarded, "1...36.3.3")
  expect date.past[4].move?.reaction == some(:drew_away) and date.past[5].event == some(:gave_room)
  expect date.past[8].sureness == 30 and date.past[9].is_guard_up
  expect date.past[9].move?.reaction == some(:noticed)
  expect date.companion.arrived == :smitten and date.feeling() == :curious
}

test "an affectionate friend returns your hints, until they see what you mean" {
  date = with_manner(4, :affectionate, "11...1.1.1.1")
  expect date.companion.name == "Jules" and date.beats().all(beat => beat.feeling == :friendly)
  expect shots_where(date, beat => beat.move?.reaction == some(:returned)) == [1, 2, 6, 8, 10]
  expect date.past[10].sureness == 30 and date.past[11].move?.reaction == some(:drew_away)
}

test "anyone affectionate returns the boldest hint, but isn't any readier for more" {
  arrived = each(Feeling.friendly, :curious, :smitten)
  var date = staged(arrived, [:romance, :romance, :silence], manner: :affectionate)
  play(edit date, [:lean, :sit_back, :lean])
  expect says(:lean, :romance) == :hint and says(:sit_back, :romance) == :hint
  expect date.beats().map(beat => beat.move?.reaction) == [:returned, :let_go, :drew_away]
}

test "a blind ticket has the ordinary ticket's film, and always the same companion" {
  date = evening.for_blind_ticket(2)
  expect date.film == evening.for_ticket(2).film
  guest = date.companion
  expect "{guest.name} {guest.arrived.name} {guest.habit.name} {guest.manner.name}"
    == "Noor smitten lopsided affectionate"
}

// Whether about this share of them fit: within four standard deviations.
fn is_about<T>(share: F64, items: [T], fits: fn(T) -> Bool) -> Bool {
  expected = share * F64(items.size)
  (F64(items.count(fits)) - expected).abs() < 4.0 * (expected * (1.0 - share)).sqrt()
}

test "blind companions have the usual odds, whatever the ordinary ticket's one is like" {
  pairs = List.filled_by(3000, at => {
    (evening.for_ticket(at + 1).companion, evening.for_blind_ticket(at + 1).companion)
  })

  for (feeling, share) in [(Feeling.friendly, 0.2), (:curious, 0.4), (:smitten, 0.4)] {
    for usual in Feeling.all {
      expect is_about(
        share,
        pairs.filter(pair => pair.0.arrived == usual),
        pair => pair.1.arrived == feeling,
      )
    }

    for manner in Manner.all {
      expect is_about(
        1.0 / 3.0,
        pairs.filter(pair => pair.1.arrived == feeling),
        pair => pair.1.manner == manner,
      )
    }
  }

  for habit in Habit.all { expect is_about(0.25, pairs, pair => pair.1.habit == habit) }
  expect is_about(0.25, pairs, pair => pair.0.habit == pair.1.habit)
  expect is_about(0.01, pairs, pair => pair.0.whims[0] == pair.1.whims[0])
}
