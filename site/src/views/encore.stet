// The endings that you've found, and the ways to go again.
import browser
import widgets/toasts
import ../cinema
import ../keepsakes
import ../rules/ending { Ending }
import ../tickets { any_ticket }

pub view Encore() {
  <section class="encore">
    <div class="buttons">
      <button class="primary" on.click={cinema.go_again(any_ticket(cinema.ticket.is_blind))}>
        "Another evening"
      </button>
      <button on.click={cinema.go_again(cinema.ticket)}>"Relive this one"</button>
      <button on.click={await copy_link()}>"Copy a link to it"</button>
    </div>
    <p>
      "{if cinema.ticket.is_blind { "Blind ticket" } else { "Ticket" }} {cinema.ticket.number} "
      "always has the same film, and the same person feeling the same way."
    </p>
    if not cinema.ticket.is_blind {
      <div class="suggestion">
        <span>
          "Too easy to read? On a blind date you're told less, and asked what you made of them."
        </span>
        <button on.click={cinema.go_again(any_ticket(true))}>"Try a blind date"</button>
      </div>
    }
    <h3>"{keepsakes.endings_found.size} of {Ending.all.size} endings found"</h3>
    <ul>
      for outcome in Ending.all {
        if keepsakes.endings_found.has(outcome) {
          <li class="found">{outcome.title}</li>
        } else {
          <li aria-hidden="true">"?"</li>
        }
      }
    </ul>
    <p class="tally">
      "{keepsakes.blind_dates_finished.with_noun("blind date", "blind dates")} finished, "
      "{keepsakes.blind_dates_flawless} read without a mistake"
    </p>
  </section>
}

fn copy_link() {
  link = "{window.location.origin}{window.location.pathname}{cinema.ticket.address()}"
  if await Clipboard.write(link) {
    toasts.show("Copied. See if a friend does any better.")
  } else {
    toasts.show("This browser wouldn't copy it. The link is {link}", duration: 0s)
  }
}
