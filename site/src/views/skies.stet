// The panel for the map's latitudes and winds.
import icons { Icon }
import widgets/range_slider { Range }
import ../atlas
import ../rules/geography { Latitudes, Season }
import ../rules/grid { Compass }
import ../words

pub view SkiesPanel() {
  <section class="stack">
    <h2>"Prevailing winds"</h2>
    <div class="dials">
      for season in Season.all { <WindDial season={season}/> }
    </div>
    <LockBox
      label="Lock the winds"
      is_locked={atlas.painting.locks.winds}
      on.lock={atlas.change(it => it.lock_winds(value))}
    />
    <p class="muted">
      "Each wind blows for half the year. On Earth they come mostly from the east in the tropics"
      " and near the poles, and from the west in between. Opposite winds make a monsoon."
    </p>
  </section>
  <LatitudeSlider/>
}

view LockBox(label: Str, is_locked: Bool, on.lock: Bool) {
  <label>
    <input type="checkbox" checked={is_locked} on.change={on.lock(checked)}/>
    {label}
  </label>
}

view WindDial(season: Season) {
  live wind = atlas.painting.land.winds.during(season)

  <figure class="wind {season.name}">
    <div class="dial" role="group" aria-label="{season.label} wind">
      <span class="needle" style.rotate="{Int(@wind) * 45}deg"><Icon name={icons.move_down}/></span>
      for from in Compass.all {
        <button
          style.--angle="{Int(from) * 45}deg"
          aria-label="{season.label} wind from the {from.name}"
          aria-pressed={from == @wind}
          on.click={atlas.change(it => it.set_winds(it.land.winds.turned(season, from)))}
        >
          {from.short}
        </button>
      }
    </div>
    <figcaption><b>{season.label}</b>"from the {@wind.name}"</figcaption>
  </figure>
}

const sliding_keys: List<Text> = [
  "ArrowLeft", "ArrowRight", "ArrowUp", "ArrowDown", "PageUp", "PageDown",
]

view LatitudeSlider() {
  live latitudes = atlas.painting.land.latitudes
  var thumbs = Range { low: @latitudes.south, high: @latitudes.north }

  // The browser reports a change at each repeat of a key, but to her they're all one.
  var held_key: Text? = none

  // Undo, a hint or another map can change the latitudes too.
  task follow_painting {
    restart on @latitudes

    @thumbs = Range { low: @latitudes.south, high: @latitudes.north }
  }

  fn slide() {
    atlas.adjust(:latitudes, it => it.set_latitudes(Latitudes {
      south: @thumbs.low,
      north: @thumbs.high,
    }))
  }

  fn hold(key: KeyEvent) {
    if not sliding_keys.has(key.key) { return }
    if not key.repeat { atlas.stop_adjusting() }
    @held_key = key.key
  }

  fn let_go() {
    @held_key = none
    atlas.stop_adjusting()
  }

  <section class="stack">
    <h2>"Latitudes"</h2>
    <p class="span">
      "From {words.latitude(@latitudes.south * 10)} at the bottom"
      " to {words.latitude(@latitudes.north * 10)} at the top"
    </p>
    <div
      on.input={slide()}
      on.change={if @held_key is none { atlas.stop_adjusting() }}
      on.keydown={hold(event)}
      on.keyup={if @held_key == event.key { let_go() }}
      on.focusout={if @held_key is not none { let_go() }}
    >
      <range_slider.Slider
        aria-label="Latitudes"
        low_label="Southern edge"
        high_label="Northern edge"
        min={-90}
        max={90}
        value={edit @thumbs}
      />
      <div class="scale" aria-hidden="true">
        <span>"South Pole"</span><span>"Equator"</span><span>"North Pole"</span>
      </div>
    </div>
    <LockBox
      label="Lock the latitudes"
      is_locked={atlas.painting.locks.latitudes}
      on.lock={atlas.change(it => it.lock_latitudes(value))}
    />
    <p class="muted">
      "It's warmest at the equator. Rain comes easily there and at 50° to 60°, and least"
      " between 20° and 30°, where the air sinks."
    </p>
  </section>
}
