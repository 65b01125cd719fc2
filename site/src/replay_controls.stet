// What the page has only during a replay: the badge that says so, and the slider that winds it.
import icons { Icon }
import ./exhibit
import ./physics { ticks_per_second }

live first_tick = exhibit.remembered?.first_tick else 0
live length = seconds_at(exhibit.remembered?.last_tick() else 0, @first_tick)
live position = seconds_at(exhibit.shown.ticks, @first_tick)
live progress = "{@position.to_fixed(1)} of {@length.to_fixed(1)} s"

fn seconds_at(tick: Int, first_tick: Int) -> F64 { F64(tick - first_tick) / F64(ticks_per_second) }

fn wind_to(seconds: F64) {
  exhibit.wind_to(@first_tick + (seconds * F64(ticks_per_second)).round().to_int_clamped())
}

pub view ReplayBadge() {
  <div class="replay-badge"><b>"Replay"</b> " {@progress}"</div>
}

pub view Winder() {
  live marks = exhibit.remembered?.marks() else []

  <div class="winder">
    <button aria-label="Previous" on.click={exhibit.jump(:back)}>
      <Icon name={icons.skip_back}/>
      <span class="words">"Previous"</span>
    </button>
    <div class="track">
      for mark in @marks {
        <span class="mark" style.left="{100.0 * seconds_at(mark, @first_tick) / @length}%"></span>
      }
      <input
        type="range"
        aria-label="Moment in the replay"
        aria-valuetext={@progress}
        min="0"
        max={@length}
        step="any"
        value={@position}
        on.pointerdown={exhibit.wind_to(exhibit.shown.ticks)}
        on.input={wind_to(value)}
      />
    </div>
    <button aria-label="Next" on.click={exhibit.jump(:on)}>
      <span class="words">"Next"</span>
      <Icon name={icons.skip_forward}/>
    </button>
  </div>
}
