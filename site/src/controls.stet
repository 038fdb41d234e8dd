// The controls for the town as a whole.
import ./session { Speed }

pub view Controls() {
  <div class="speeds" role="group" aria-label="Speed">
    for speed in Speed.all {
      <button aria-pressed={session.speed == speed} on.click={session.set_speed(speed)}>
        {speed.label}
      </button>
    }
  </div>
  <label>
    <input
      type="checkbox"
      role="switch"
      checked={session.has_engineer}
      on.change={session.employ_engineer(checked)}
    />
    "Let the city engineer build too"
  </label>
}
