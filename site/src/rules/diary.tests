import codec
import sha256
import ./companion
import ./helpers { after_keys, played_out, random_keys }

// Does as the page does: it leaves out a gesture that's refused, and stops at the credits.
test "a diary that was really played is possible at every step, and gives the same evening" (
  ticket: Int,
  moves: List<Gesture?>,
  parting: Parting,
) {
  start = evening.for_ticket(ticket)
  round = moves + [none]
  var diary = Diary()
  for shot in 0..start.film.shots.size {
    expect diary.is_possible(start)
    if round[shot % round.size] is some(gesture)
        and diary.evening(start).obstacle(gesture) is none {
      diary.make(gesture)
      expect diary.is_possible(start)
    }

    diary.next_shot()
  }

  expect diary.is_possible(start) and diary.evening(start) == played_out(ticket, moves)
  diary.part_with(parting)
  expect diary.is_possible(start)
}

test "a diary that nobody could have played isn't possible" {
  to_the_credits = List<Gesture?>.filled(20, none)
  diary = each(
    Diary { shots: [:offer] },
    Diary { shots: [], gesture: :linger },
    Diary { shots: [none, none, none, :lean], gesture: :lean },
    Diary { shots: [none], parting: :ask },
    Diary { shots: to_the_credits, gesture: :glance },
    Diary { shots: to_the_credits + [none] },
  )
  expect not diary.is_possible(evening.for_ticket(4))
}

const all_habit = Reading { feeling: :smitten, motives: [:habit, :habit, :habit] }

// Sitting it all out, blind ticket 2 has three gestures to recall.
test "answers are possible only at the corner of a blind date, and all come before your piece" {
  (blind, shots) = (evening.for_blind_ticket(2), List<Gesture?>.filled(20, none))
  partial = Reading { feeling: :smitten }
  expect Diary { shots, reading: partial }.is_possible(blind)
  expect Diary { shots, reading: all_habit, parting: :ask }.is_possible(blind)
  expect not Diary { shots, reading: partial, parting: :ask }.is_possible(blind)
  expect not Diary { shots, parting: :ask }.is_possible(blind)
  expect not Diary { shots: [none], reading: partial }.is_possible(blind)
  expect not Diary { shots, reading: partial }.is_possible(evening.for_ticket(2))
}

test "an answer to a question that wasn't asked isn't possible" {
  usual = evening.for_ticket(20)
  start =
    Evening(usual.film, companion.Companion { ..usual.companion, manner: :guarded }, is_blind: true)
  shots = List<Gesture?>.filled(20, none)
  expect Diary { shots, reading: Reading { feeling: :curious }, parting: :ask }.is_possible(start)
  expect not Diary { shots, reading: all_habit }.is_possible(start)
}

test "once you've said your piece, nothing changes it or your answers" {
  var diary = Diary { shots: List<Gesture?>.filled(20, none) }
  diary.answer(Reading { feeling: :friendly })
  diary.answer(all_habit)
  diary.part_with(:ask)
  diary.answer(Reading { ..all_habit, feeling: :curious })
  diary.part_with(:goodnight)
  expect diary.reading == all_habit and diary.parting == some(:ask)
}

// All that happened on a ticket's date, as one line.
fn log_of(ticket: Int) -> Text {
  date = after_keys(ticket, random_keys(ticket, 10))
  shots = date.beats().map(beat => {
    theirs = "{beat.their_gesture()?.name else ""} {beat.signal?.is_meant else false}"
    "{theirs} {beat.move?.reaction.name else ""} {beat.event?.name else ""} {beat.sureness}"
  })

  endings = Parting.all.map(parting => Text(ending.of(date, parting).name))
  "{date.companion.name} {date.nerve} {shots.join(",")} {endings.join(",")}"
}

// A kept evening is replayed by today's rules, so those have to give what they gave when it was
// saved.
test "five hundred ordinary dates match their recorded fingerprint" {
  logs = List.filled_by(500, at => log_of(at + 1))
  expect codec.hex(sha256.sha256(logs.join("\n")))[..16] == "fe2b3193605cd05a"
}
