// The routes for the dates on which the court is closed.
import error
import json { Json }
import time { Date }
import server/http { Request, Response, SignedIn }
import server/verbs { Verbs }
import ./access { Administrator }
import ./clock { CourtDate }
import ./state { database, Description, Holiday }

pub fn add_routes(edit router: http.Router<Text>) {
  router.read("GET /holidays", list)
  router.write("PUT /holidays/:date", put)
  router.write("DELETE /holidays/:date", delete)
}

data HolidayView is Json { date: Date, name: Text }
data HolidayList is Json { holidays: List<HolidayView> }

fn list(_: SignedIn<Text>, request: Request) -> HolidayList {
  database.read(request, state => HolidayList {
    holidays: state.holidays.all()
      .to_list()
      .map(((date, holiday)) => HolidayView { date, name: holiday.name }),
  })
}

data NewHoliday is Json { name: Description }

fn put(admin: Administrator, request: Request, date: CourtDate, new: NewHoliday) -> Response {
  database.write(request, admin.staff, (state, _) => {
    state.holidays.put(date, Holiday { name: new.name })
    http.json_of(200, HolidayView { date, name: new.name })
  })
}

fn delete(admin: Administrator, request: Request, date: CourtDate) -> Response {
  database.write(request, admin.staff, (state, _) => {
    if not state.holidays.has(date) { fail error.not_found() }
    state.holidays.remove(date)
    http.empty(204)
  })
}
