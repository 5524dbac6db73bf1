// How it ended, and what you were both thinking.
import ../art/head { Expression }
import ../art/spacing
import ../art/street { Street, Walker }
import ../cinema
import ../rules/ending { Ending, Parting }
import ../rules/evening { Evening }
import ./encore { Encore }
import ./marks { Marks }
import ./reveal { Reveal }
import ./thoughts { Thoughts }

pub view WalkHome(date: Evening, parting: Parting) {
  live outcome = ending.of(date, parting)

  <main class="walk">
    <div class="view">
      <Street
        you={Walker {
          look: cinema.your_look,
          expression: faces(@outcome).0,
          is_looking: @outcome.is_romance,
        }}
        them={Walker {
          look: cinema.their_look,
          expression: faces(@outcome).1,
          is_looking: @outcome.is_romance,
        }}
        spacing={spacing.on_the_way_home(@outcome)}
        marquee={none}
      />
    </div>
    <section class="ending">
      <h2 tabindex="-1" autofocus>{@outcome.title}</h2>
      <p><q>{parting.words}</q></p>
      <p class="story">{ending.story(@outcome)}</p>
      <a href="#thoughts">"Hear what you were both thinking ↓"</a>
    </section>
    if date.is_blind { <Marks date={date} answers={cinema.answers}/> }
    <Reveal date={date}/>
    <Thoughts date={date}/>
    <Encore/>
  </main>
}

// Yours, and then theirs.
table faces(outcome: Ending) -> (Expression, Expression) {
  :long_way_home or :second_date or :they_ask_first => (:glad, :glad)
  :out_of_the_blue                        => (:glad, :flustered)
  :ask_me_again                           => (:calm, :flustered)
  :definite_maybe                         => (:glad, :calm)
  :film_club                              => (:laughing, :laughing)
  :kind_no                                => (:uneasy, :calm)
  :one_that_got_away                      => (:calm, :uneasy)
  :room_to_breathe or :ships_in_the_night => (:uneasy, :uneasy)
  :to_be_continued or :just_a_film        => (:calm, :calm)
}
