import ./helpers { played_out }

// Does as the page does: it leaves out a gesture that's refused, and stops at the credits.
test "a diary that was really played is possible at every step, and gives the same evening" (
  ticket: Int,
  moves: List<Gesture?>,
  parting: Parting,
) {
  start = evening.for_ticket(ticket)
  round = moves + [none]
  var diary = Diary()
  for shot in 0..start.film.shots.size {
    expect diary.is_possible(start)
    if round[shot % round.size] is some(gesture)
        and diary.evening(start).obstacle(gesture) is none {
      diary.make(gesture)
      expect diary.is_possible(start)
    }

    diary.next_shot()
  }

  expect diary.is_possible(start) and diary.evening(start) == played_out(ticket, moves)
  diary.part_with(parting)
  expect diary.is_possible(start)
}

test "a diary that nobody could have played isn't possible" {
  to_the_credits = List<Gesture?>.filled(20, none)
  diary = each(
    Diary { shots: [:offer] },
    Diary { shots: [], gesture: :linger },
    Diary { shots: [none, none, none, :lean], gesture: :lean },
    Diary { shots: [none], parting: :ask },
    Diary { shots: to_the_credits, gesture: :glance },
    Diary { shots: to_the_credits + [none] },
  )
  expect not diary.is_possible(evening.for_ticket(4))
}
