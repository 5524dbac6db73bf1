import ./art/picture { Picture }
import ./rules/evening

const date = evening.for_ticket(1)

view Page() {
  <main>
    <h1>{date.film.title}</h1>
    for shot in date.film.shots key shot.subtitle {
      <figure>
        <Picture genre={date.film.genre} shot={shot}/><figcaption>{shot.subtitle}</figcaption>
      </figure>
    }
  </main>
}
