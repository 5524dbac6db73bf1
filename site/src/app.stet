// A game about a first date at the cinema. README.md says how the files fit together.
import ./cinema
import ./views/choices { Choices }
import ./views/lobby { Lobby }
import ./views/stage { Stage }

view Page() {
  <div class="dark page">
    <header><h1>"The Shared Armrest"</h1></header>
    match cinema.phase {
      :lobby | :film => <Auditorium/>
      :corner => <main><h2>"The lights come up"</h2></main>
    }
  </div>
}

view Auditorium() {
  <main class="auditorium">
    <Stage/>
    if cinema.phase == :lobby {
      <Lobby name={cinema.date.companion.name}/>
    } else {
      <Choices date={cinema.date}/>
    }
  </main>
}
