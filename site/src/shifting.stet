// Moving cargo between barges, by hand or by trimming the whole tow level.
import widgets/toasts
import ./desk
import ./plan { Hold }
import ./refusals { Figure }
import ./units { feet, tonnage }

type Amount = Size where it >= 1

pub view Shifting(trip: Int) {
  var amount: Amount? = 100
  var from_choice = Hold { trip, position: 0 }
  var to_choice = Hold { trip, position: 1 }

  live holds = desk.current.holds(desk.current.tow(trip).booking)

  // A choice is of a number in the tow, so these are none once no barge has that number.
  live from = @holds.find(@from_choice)
  live to = @holds.find(@to_choice)

  <form
    class="part"
    aria-label="Shift cargo"
    on.submit={shift(@from_choice, @to_choice, @amount else return)}
  >
    <header>
      <h3>"Shift cargo"</h3>
      <button type="button" class="small" on.click={trim(trip)}>"Trim all level"</button>
    </header>
    <div
      class="line"
      class.long-names={@holds.any(hold => hold.trip != trip and desk.current.follows(hold.trip))}
    >
      <input inputmode="numeric" aria-label={Figure.amount.label} value={edit @amount}/>
      "t from"
      <HoldPicker
        trip={trip}
        holds={@holds}
        chosen={@from}
        aria-label="From barge"
        on.pick={@from_choice = value}
      />
      "to"
      <HoldPicker
        trip={trip}
        holds={@holds}
        chosen={@to}
        aria-label="To barge"
        on.pick={@to_choice = value}
      />
      <button
        class="small"
        disabled={@amount is none or @from is none or @to is none or @from == @to}
      >
        "Shift"
      </button>
    </div>
    if @amount is none {
      <p class="hint trouble" role="alert">{Figure.amount.takes}</p>
    }
  </form>
}

view HoldPicker(trip: Int, holds: [Hold], chosen: Size?, on.pick: Hold, ...select) {
  <select value={chosen} on.change={on.pick(holds[value else return])} ...>
    for i, hold in holds key i {
      <option value="{i}">
        "{if hold.trip == trip { "No." } else { desk.current.name_of(hold.trip) }} {hold.position + 1}"
      </option>
    }
  </select>
}

fn shift(from: Hold, to: Hold, tons: Amount) {
  held = desk.current.barge(from).tons
  desk.change(plan => _ = plan.shift(from, to, tons))
  left = desk.current.barge(from).tons
  if held - left == tons { return }
  reason = if left == 0 { "the first barge is empty" } else { "the second barge is full" }
  toasts.show("Shifted only {tonnage(held - left)}: {reason}.")
}

fn trim(trip: Int) {
  desk.change(plan => plan.stow(trip, plan.tow(trip).tons()))
  toasts.show("{desk.current.name_of(trip)} is trimmed to {feet(desk.current.tow(trip).draft())}.")
}
