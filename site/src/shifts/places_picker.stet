// The buttons that take a family's places in a shift, change them or give them up.
import calls
import /src/schedule { Places }
import /src/sign_ups { SignUp }

const choices: List<Places> = [0, 1, 2]

// Each button stays where it is and sets a number, so a second tap does no harm.
pub view PlacesPicker(sign_up: SignUp, free: Int, about: Str) {
  live decision = calls.deciding_on(sign_up)

  <div class="segmented places" role="group" aria-label="Places for {about}">
    for places in choices {
      label = if places == 0 { "None" } else { places.with_noun("place", "places") }
      <button
        aria-label="{label} for {about}"
        aria-pressed={places == sign_up.places}
        disabled={places > sign_up.places + free}
        on.click={await Server.sign_ups.set(@decision.seen, places)}
      >
        {label}
      </button>
    }
  </div>
}
