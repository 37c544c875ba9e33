// Interpreters see the hearings that they're booked for.
import json { AsText, Json }
import sql { Row }
import server/db { Page, Tx }
import server/http
import server/owned
import server/verbs { Verbs }
import ./access { Profile }
import ./notices { Notice }
import ./plans { Link, Plan }
import ./spans { Span }

pub fn add_routes(edit router: http.Router<Text>) {
  router.query("GET /interpreters/:id/bookings", list_bookings)
}

data Booked is Row { id: Int, court_id: Int, notice: Notice, plan: AsText<Plan> }

// The parties are shown so that the interpreter can notice a conflict, and declare it.
data Booking is Json {
  hearing_id: Int,
  court_id: Int,
  case_name: Text,
  time: Span,
  has_video: Bool,
  parties: List<Text>,
  links: List<Link>,
}

fn Booked.shown_to(self, interpreter_id: Int) -> Booking {
  Booking {
    hearing_id: @id,
    court_id: @court_id,
    case_name: @notice.case_name,
    time: @notice.time,
    has_video: @notice.has_video,
    parties: @notice.party_names(),
    links: Set.of(@plan.value.links_of(interpreter_id)).keys(),
  }
}

fn list_bookings(profile: Profile, edit tx: Tx, paging: owned.Wanted<100>) -> Page<Booking> {
  page = tx.page<Booked>(access.hearings_ahead_of(profile), "starts_at, id", paging.page())
  Page { items: page.items.map(booked => booked.shown_to(profile.id)), next: page.next }
}
