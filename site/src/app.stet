import ./art/look
import ./art/picture { Picture }
import ./art/seats { Seats, Sitter }
import ./rules/evening

const date = evening.for_ticket(1)

view Page() {
  <main class="dark">
    <h1>{date.film.title}</h1>
    <Picture genre={date.film.genre} shot={date.shot()}/>
    <Seats
      you={Sitter { look: look.generate(0), pose: date.yours }}
      them={Sitter { look: look.generate(1), pose: date.theirs }}
      scene={date.now.scene}
      description="Two people in their seats"
    />
  </main>
}
