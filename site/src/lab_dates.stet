// Names sessions and days on the page. A name only has its year if that isn't the lab's present
// one, so it depends on the lab's date.
import time { Date }
import ../../share/slots { Slot, Span }
import ../../src/board
import ./layout { Shell }

// Goes around the screens that name dates, so that none is drawn until the lab's date has come.
pub view Dated(children: view()) in Shell {
  live _today = await Server.board.today()

  children()
}

// For any view that names a date, as `live dates = lab_dates()`. It makes the same call as `Dated`,
// and so shares its answer. Outside that layout, every name has its year until the answer comes.
//
// A view that's drawn for each row of a long list is passed the list's instance. Making one in each
// added a sixth to the time for 200 jobs.
pub helper lab_dates() {
  live answer = Server.board.today()
  live today = @answer else Date.from_day_number(0)

  pub fn day_name(date: Date) -> Text { slots.day_name(date, @today) }
  pub fn slot_name(slot: Slot) -> Text { slots.slot_name(slot, @today) }
  pub fn span_name(span: Span) -> Text { slots.span_name(span, @today) }
}
