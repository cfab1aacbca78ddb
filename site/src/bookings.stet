// A booking is an order to move so many tons from one dock to another.
import json { Json }
import unicode
import ./river { Place }
import ./units { day_and_time, tonnage, week }

pub const most_bookings = 12
pub const longest_name = 20
pub const most_tons = 50_000

// A due time is on the half hour, in this week or the next.
pub const due_step = 30
pub const last_due = 2 * week - due_step

// A booking keeps its id through every change, until it's cancelled.
pub type BookingId = Int where 0 <= it < most_bookings

pub data Booking { name: Text, from: Place, to: Place, tons: Int, due: Int }
  where 1 <= name.char_count() <= longest_name
    and from.kind == :dock
    and to.kind == :dock
    and from != to
    and 1 <= tons <= most_tons
    and 0 <= due <= last_due
    and due % due_step == 0

pub Booking is Json

pub type Refusal =
  | name_length
  | name_taken(Text)
  | docks
  | tons
  | due
  | fewer_than_loaded(Int)
  | too_many

pub fn Refusal.reason(self) -> Text {
  match self {
    :name_length => "Enter a name of 1 to {longest_name} characters."
    :name_taken(name) => "There’s already a booking named “{name}”."
    :docks => "Choose two different docks."
    :tons => "Enter whole tons, from 1 to {most_tons.with_commas()}."
    :due =>
      "Choose a due time on the half hour, from {day_and_time(0)} to {day_and_time(last_due)}."
    :fewer_than_loaded(tons) => "{tonnage(tons)} are already loaded, so book at least that many."
    :too_many => "The sheet holds at most {most_bookings} bookings. Cancel one to make room."
  }
}

// A booking from what was entered. The name is kept as the page shows it, without stray spaces.
pub fn Booking.entered(typed: Str, from: Place, to: Place, tons: Int?, due: Int) -> Booking {
  name = unicode.words(unicode.nfc(unicode.trim(typed))).join(" ")
  if not (1 <= name.char_count() <= longest_name) { fail Refusal.name_length }
  if from.kind != :dock or to.kind != :dock or from == to { fail Refusal.docks }
  whole = tons else fail Refusal.tons
  if not (1 <= whole <= most_tons) { fail Refusal.tons }
  if not (0 <= due <= last_due) or due % due_step != 0 { fail Refusal.due }
  Booking { name, from, to, tons: whole, due }
}

pub fn Booking.is_upbound(self) -> Bool { @to.mile > @from.mile }

// The cargo's name as it's written inside a sentence. One such as "Grade A corn" keeps its
// capitals.
pub fn Booking.cargo(self) -> Text {
  rest = @name[unicode.first_graphemes(@name, 1).size..]
  if unicode.lower(rest) == rest { unicode.lower(@name) } else { @name }
}

pub fn is_same_name(one: Str, other: Str) -> Bool {
  unicode.name_key(one) == unicode.name_key(other)
}
