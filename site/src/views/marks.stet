// Your reading of a blind date, beside the truth.
import ../rules/evening { Evening }
import ../rules/reading { Reading }
import ../rules/sight
import ../words/narration
import ./questions { Recollection }

pub view Marks(date: Evening, answers: Reading) {
  live guest = date.companion
  live marks = reading.mark(answers, date)

  <section class="marks" aria-label="Your reading">
    <h3>"You read {@marks.right()} of {@marks.asked()} right"</h3>
    <ul>
      <Mark
        answer={@marks.answer?.name else "nothing"}
        truth={@marks.truth.name}
        is_right={@marks.answer == some(@marks.truth)}
      >
        <strong>"How {@guest.name} felt about you at the corner"</strong>
      </Mark>
      for mark in @marks.gestures key mark.question.at {
        <Mark
          answer={mark.answer?.label else "nothing"}
          truth={mark.truth.label}
          is_right={mark.answer == some(mark.truth)}
        >
          <Recollection seen={sight.of(date)} question={mark.question}/>
        </Mark>
      }
    </ul>
    <p class="manner">
      <b>"Their manner was {@guest.manner.name}."</b>" {narration.describe(@guest.manner)}"
    </p>
    <p class="habit">
      <b>"Their habit was {@guest.habit.label}."</b>" {@guest.name} {@guest.habit.tip}."
    </p>
  </section>
}

view Mark(answer: Str, truth: Str, is_right: Bool, children: view()) {
  <li class.right={is_right}>
    <div>children()</div>
    <p class="verdict">
      <b>
        if is_right { "Right." } else { "Wrong." }
      </b>
      " "
      <span>"You said: {answer}."</span>
      " "
      <span>"The truth: {truth}."</span>
    </p>
  </li>
}
