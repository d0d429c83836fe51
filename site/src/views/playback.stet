// The controls below the test ride and the morph.
import icons { Icon }
import ../state/clock

pub view Playback() {
  live percent = (100.0 * clock.seconds / clock.duration).round().to_int_clamped(0, 100)

  <div class="caption playback">
    <button class="ghost small" on.click={clock.replay()}>
      <Icon name={icons.rotate_ccw}/>"Replay"
    </button>
    <input
      type="range"
      aria-label="Time"
      min="0"
      max="100"
      value={@percent}
      on.input={clock.seek(F64(value) / 100.0)}
    />
  </div>
}
