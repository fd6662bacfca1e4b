// Chooses one of the barbers who are in today.
import ../desk

pub view BarberChips(edit barber: Int) {
  <fieldset class="choice-chips">
    <legend>"Barber"</legend>
    for option in desk.shop.team.barbers if option.is_in {
      <label class="choice-chip">
        <input
          type="radio"
          name="barber"
          checked={@barber == option.id}
          on.change={@barber = option.id}
        />
        {option.name}
      </label>
    }
  </fieldset>
}
