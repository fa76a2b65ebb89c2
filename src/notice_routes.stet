// The route by which owners read their notices.
import json { Json }
import time { Timestamp }
import server/http { Request, SignedIn }
import server/verbs { Verbs }
import ./access { Reader }
import ./half_hours { start_of }
import ./notices { Notice }
import ./state { database, State }
import ./waiting_list { Shortage }

const page_size = 200

pub fn add_routes(edit router: http.Router<Text>) { router.read("GET /notices", list) }

data Since is http.Query { after: Int = 0 }

data NoticeView {
  number: Int,
  at: Timestamp,
  booking: Text,
  equipment_name: Text,
  start: Timestamp,
  end: Timestamp,
  event: Text,
  reason: Shortage?,
}

data NoticeList is Json { notices: List<NoticeView> }

fn list(caller: SignedIn<Text>, request: Request, since: Since) -> NoticeList {
  reader = Reader(caller)
  database.read(request, state => {
    page = state.notices.read(reader, since.after, page_size)
    NoticeList { notices: page.map(((number, notice)) => view(state, number, notice)) }
  })
}

fn view(state: State, number: Int, notice: Notice) -> NoticeView {
  saved = state.booking(notice.booking)
  span = notice.span else saved.span
  (event, reason) = match notice.event {
    :cancelled => ("cancelled", none)
    :withdrawn(shortage) => ("withdrawn", some(shortage))
    :granted => ("granted", none)
    :pauses_changed => ("pauses_changed", none)
  }

  NoticeView {
    number,
    at: Timestamp.of(notice.at),
    booking: notice.booking,
    equipment_name: state.equipment_of(saved).name,
    start: start_of(span.start),
    end: start_of(span.end),
    event,
    reason,
  }
}
