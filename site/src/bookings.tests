import ./opening_week { corn, opening_bookings, road_gravel, wheat }
import ./plan { Plan, first_draft }
import ./samples { varied_plan }

fn sand(name: Str = "sand", to: Place = :port_ansel, tons: Int? = 6000, due: Int = 0) -> Booking {
  Booking.entered(name, :kettle, to, tons, due)
}

test "each limit is taken, and one step past it is refused" {
  expect sand(name: "x").name == "x" and sand(name: "é".repeat(20)).name.char_count() == 20
  expect sand(name: each("", " \u{a0} ", "123456789012345678901")) fails Refusal.name_length
  expect sand(tons: 1).tons == 1 and sand(tons: 50_000).tons == 50_000
  for tons in [none, some(0), some(-1), some(50_001)] { expect sand(tons: tons) fails Refusal.tons }
  expect day_and_time(sand(due: 20_130).due) == "next Sun 23:30"
  for due in [-30, 15, 20_160] { expect sand(due: due) fails Refusal.due }
  for to in [Place.kettle, :lock_1] { expect sand(to: to) fails Refusal.docks }
}

test "a name is taken whatever its capitals, its spaces or how its accents were typed" {
  var plan = first_draft()
  _ = plan.book(sand(name: "Épeautre"))
  before = copy plan
  for typed in ["CORN", " pea  GRAVEL ", "e\u{301}peautre"] {
    expect plan.book(sand(name: typed)) fails Refusal.name_taken(_)
    expect plan.rebook(wheat, sand(name: typed, tons: 16_000)) fails Refusal.name_taken(_)
  }

  expect plan == before
  plan.rebook(corn, Booking { ..plan.booking(corn), name: "CORN" })
  expect plan.booking(corn).name == "CORN"
}

test "there's room for twelve, and one that takes a cancelled one's place is new and listed last" {
  var plan = first_draft()
  for i in 0..7 { _ = plan.book(sand(name: "lot {i}")) }
  expect plan.book(sand()) fails Refusal.too_many
  plan.cancel_booking(wheat)
  id = plan.book(sand())
  expect (plan.loaded(id), plan.ashore(id), plan.trips_for(id).size) == (0, 6000, 0)
  expect plan.bookings.values().last() == sand()
  expect json.try_decode<Plan>(json.encode(plan))?.bookings.keys() == plan.bookings.keys()
}

test "as many tons as are loaded may be booked, and no fewer" {
  var plan = first_draft()
  booked = copy plan.booking(wheat)
  expect plan.rebook(wheat, Booking { ..booked, tons: 15_499 }) fails Refusal.fewer_than_loaded(
    15_500
  )
  plan.rebook(wheat, Booking { ..booked, tons: 15_500 })
  expect plan.ashore(wheat) == 0 and plan.tows == first_draft().tows
}

test "whatever is added, changed or removed, each booking adds up and the plan reads back" (
  seed: Int,
) {
  plan = varied_plan(seed)
  for id, booking in plan.bookings {
    aboard = plan.tows.filter(tow => tow.booking == id).flat_map(tow => tow.barges)
    expect aboard.sum(barge => barge.tons) + plan.ashore(id) == booking.tons
  }

  expect json.try_decode<Plan>(json.encode(plan)) == plan
}

expect opening_bookings[road_gravel].cargo() == "road gravel"
expect Booking { ..opening_bookings[corn], name: "Grade A corn" }.cargo() == "Grade A corn"
expect Booking { ..opening_bookings[corn], name: "Épeautre" }.cargo() == "épeautre"
