// What you made of a blind date: the questions at the corner, your answers, and their marks.
import json { Json }
import ./evening { Evening }
import ./film { Shot }
import ./gestures { Gesture, Scene, excuse }
import ./mind { Feeling, Signal }
import ./sight { Sight }

const most_recalled = 3

// A gesture of their own that the corner asks about. `at` counts shots from 0.
pub data Question { at: Size, shot: Shot, gesture: Gesture }

// These go only by what you could see, so they give nothing away.
pub fn questions(seen: Sight) -> List<Question> {
  spec shots = seen.glimpses()
  claim result.size <= most_recalled
  claim every question in result {
    question.at < shots.size
      and question.shot == seen.film.shots[question.at]
      and shots[question.at].their_gesture == some(question.gesture)
      and excuse(question.gesture, shots[question.at].scene) != :perfect
  }

  // They're in order, and one is left out only if three came before it.
  claim every later in 1..result.size { result[later - 1].at < result[later].at }
  claim every at, shot in shots {
    not is_doubtful(shot.their_gesture, shot.scene)
      or result.any(question => question.at == at)
      or (result.size == 3 and result[2].at < at)
  }

  var found = List<Question>()
  for at, shot in seen.glimpses() {
    if found.size < most_recalled
        and shot.their_gesture is some(gesture)
        and excuse(gesture, shot.scene) != :perfect {
      found.push(Question { at, shot: seen.film.shots[at], gesture })
    }
  }

  found
}

spec fn is_doubtful(gesture: Gesture?, scene: Scene) -> Bool {
  gesture is some(made) and excuse(made, scene) != :perfect
}

pub table Motive | label: Str {
  meant          | "meant"
  habit          | "only habit"
}

pub Motive is Json

// `motives` has a place for each question that there could be, in their order.
pub data Reading { feeling: Feeling? = none, motives: List<Motive?> = [none, none, none] }
  where motives.size == most_recalled

pub Reading is Json

pub fn Reading.is_complete(self, seen: Sight) -> Bool {
  @feeling is not none and @motives[..questions(seen).size].all(motive => motive is not none)
}

// Whether it answers only what the corner asks.
pub fn Reading.fits(self, seen: Sight) -> Bool {
  @motives[questions(seen).size..].all(motive => motive is none)
}

pub data Mark { question: Question, answer: Motive?, truth: Motive }

// `answer` and `truth` are about how they feel.
pub data Marks { answer: Feeling?, truth: Feeling, gestures: List<Mark> }

pub fn Marks.asked(self) -> Int { 1 + @gestures.size }

pub fn Marks.right(self) -> Int {
  (if @answer == some(@truth) { 1 } else { 0 }) + @gestures.count(it => it.answer == some(it.truth))
}

pub fn Marks.is_flawless(self) -> Bool {
  claim result == (@answer == some(@truth) and @gestures.all(it => it.answer == some(it.truth)))

  @right() == @asked()
}

pub fn mark(answers: Reading, date: Evening) -> Marks {
  claim result.answer == answers.feeling and result.truth == date.feeling()

  // Each question that the corner asked is set beside your answer, and what was really so.
  spec at_the_corner = questions(sight.of(date))
  claim result.gestures.size == at_the_corner.size
  claim every place, it in result.gestures {
    it.question == at_the_corner[place]
      and it.answer == answers.motives[place]
      and date.beats()[it.question.at].signal
        == some(Signal { gesture: it.question.gesture, is_meant: it.truth == :meant })
  }

  // You're never marked wrong for missing a habit that they don't have, or a signal from a friend.
  claim every it in result.gestures {
    if it.truth == :habit {
      it.question.gesture == date.companion.habit.gesture
    } else {
      date.beats()[it.question.at].feeling != :friendly
    }
  }

  asked = questions(sight.of(date))
  beats = date.beats()
  marks = List.filled_by(asked.size, place => {
    signal = beats[asked[place].at].signal else panic("they made no gesture in that shot")
    truth: Motive = if signal.is_meant { :meant } else { :habit }
    Mark { question: asked[place], answer: answers.motives[place], truth }
  })

  Marks { answer: answers.feeling, truth: date.feeling(), gestures: marks }
}
