// A game about a first date at the cinema. README.md says how the files fit together.
import widgets/toasts
import widgets/tooltips
import ./cinema
import ./keys
import ./sound/soundtrack
import ./views/choices { Choices }
import ./views/corner { Corner }
import ./views/walk_home { WalkHome }
import ./views/help { Help }
import ./views/lobby { Lobby }
import ./views/stage { Stage }
import ./views/top_bar { TopBar }

view Page() {
  <div
    class="dark page"
    class.in-film={cinema.phase == :film}
    role="presentation"
    on.click={soundtrack.allow()}
    on.keydown={
      soundtrack.allow()
      keys.press(event)
    }
  >
    <TopBar/>
    if cinema.shows_help { <Help/> }
    match cinema.phase {
      :lobby | :film => <Auditorium/>
      :corner => <Corner seen={cinema.seen}/>
      :walk_home(date, parting) => <WalkHome date={date} parting={parting}/>
    }
    <toasts.ToastList/>
    <tooltips.Tooltips/>
  </div>
}

view Auditorium() {
  <main class="auditorium">
    <Stage/>
    if cinema.phase == :lobby {
      <Lobby name={cinema.seen.name}/>
    } else {
      <Choices seen={cinema.seen}/>
    }
  </main>
}
