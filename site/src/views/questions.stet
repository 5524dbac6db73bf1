// What the corner asks on a blind date.
import ../cinema
import ../rules/mind { Feeling }
import ../rules/reading { Motive, Question, Reading }
import ../rules/sight { Sight }
import ../words/narration

pub view Questions(seen: Sight) {
  <section class="questions" aria-label="Your reading">
    <fieldset>
      <legend><strong>"How does {seen.name} feel about you now?"</strong></legend>
      for feeling in Feeling.all {
        <label>
          <input
            type="radio"
            name="feeling"
            value={feeling.name}
            checked={cinema.answers.feeling == some(feeling)}
            on.change={cinema.answer(Reading { ..cinema.answers, feeling })}
          />
          <span>{feeling.name}</span>
        </label>
      }
    </fieldset>
    for place, question in reading.questions(seen) key place {
      <fieldset>
        <legend><Recollection seen={seen} question={question}/>" Meant, or only habit?"</legend>
        for motive in Motive.all {
          <label>
            <input
              type="radio"
              name="gesture-{place}"
              value={motive.name}
              checked={cinema.answers.motives[place] == some(motive)}
              on.change={put_down_to(place, motive)}
            />
            <span>{motive.label}</span>
          </label>
        }
      </fieldset>
    }
  </section>
}

fn put_down_to(place: Int, motive: Motive) {
  var answers = copy cinema.answers
  answers.motives[place] = motive
  cinema.answer(answers)
}

pub view Recollection(seen: Sight, question: Question) {
  <span class="recalled tone-{question.shot.scene().name}">
    <b>"Shot {question.at + 1} · {question.shot.scene().label}"</b>
    " "
    <small>{question.shot.subtitle}</small>
    " "
    <strong>{narration.recollection(seen, question)}</strong>
  </span>
}
