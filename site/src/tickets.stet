// A ticket names an evening, and the page's address names a ticket.
import router

const highest_number = 99_999

// A blind ticket is a different evening from the ordinary one with its number.
pub data Ticket { number: Int, is_blind: Bool }

pub fn any_ticket(is_blind: Bool) -> Ticket {
  Ticket { number: 1 + Random.below(highest_number), is_blind }
}

// A blind companion has a look of their own, so their seed comes after all the ordinary tickets'.
pub fn Ticket.look_seed(self) -> Int {
  if @is_blind { highest_number + @number } else { @number }
}

pub fn Ticket.address(self) -> Href {
  if @is_blind { "?ticket={@number}&blind=1" } else { "?ticket={@number}" }
}

pub fn is_blind_in_address() -> Bool { router.query("blind") == "1" }

pub fn in_address() -> Ticket? {
  number = try (try router.query("ticket")).to_int()
  if not (1 <= number <= highest_number) { return none }
  Ticket { number, is_blind: is_blind_in_address() }
}
