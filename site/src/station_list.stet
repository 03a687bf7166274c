// The saved stations, newest first, each with its picture and its recipe.
import browser
import icons { Icon }
import router
import ./band { Station }
import ./colors
import ./find { Find }
import ./forgetting
import ./paint
import ./plane { Axis, Plane }
import ./recipe
import ./shadow
import ./stations
import ./touch_up
import ./tuner

const thumbnail_width = 200.0

pub view StationList() {
  live barred = stations.band.hidden.filter(find => not stations.band.clouds.allow(find.by_ratio))

  <section class="panel" aria-label="Stations" tabindex="-1">
    <header><h2>"Stations"</h2></header>
    <div role="status">
      if stations.band.hidden.size > @barred.size {
        <p id="hidden">{words_for_hidden(stations.band.hidden.size - @barred.size)}</p>
      }
      if not @barred.is_empty() { <p id="barred">{words_for_barred(@barred)}</p> }
    </div>
    if stations.band.stations.is_empty() and stations.band.hidden.is_empty() {
      <div class="nothing">
        <Icon name={icons.radio_tower}/>
        <p>"No stations yet."</p>
        <p>
          "Press Seek. Each clear angle that it finds is kept here, with a recipe of the columns that make it."
        </p>
      </div>
    }
    for station in stations.band.stations.reversed() key station.find.id {
      <Card station={station}/>
    }
  </section>
}

fn words_for_hidden(count: Int) -> Text {
  (are, each) = if count == 1 { ("station isn't", "it") } else { ("stations aren't", "each") }
  "{count} {are} shown. On these rows, {each} no longer beats its starting view, or is too like another."
}

fn words_for_barred(finds: [Find]) -> Text {
  (are, each) = if finds.size == 1 { ("station isn't", "it") } else { ("stations aren't", "each") }
  var words = "{finds.size} {are} shown, since {each} has a column by ratio that can't be."
  for dial, column in tuner.table.dials {
    reason = tuner.table.reason_against_ratio(dial) else continue
    if finds.any(find => find.by_ratio.has(dial)) { words += " {column.name}: {reason}." }
  }

  words
}

view Card(station: Station) {
  live name = station.find.name
  live sorted_by = colors.sorted_by.get(station.find.id).map(found => found.1)
  live inks = @sorted_by.map(grouping => paint.inks_for(grouping, 1.0)) else paint.Inks {}
  live is_tuned = tuner.is_tuned_to(station.find)

  // An offset moves the dots of a column that's by ratio, and leaves the table's fingerprint.
  live fingerprint = if station.find.by_ratio.is_empty() {
    stations.fingerprint
  } else {
    station.cloud.value.fingerprint()
  }

  // A name is saved at Enter, or when its field is left.
  var typed: Text? = none

  task guard_name {
    run while @typed is not none and @typed != @name

    await router.ask_before_leaving("Leave without saving the station's name?")
  }

  // With a tabindex, the card takes the focus when "Keep this view" goes.
  <article class.tuned={@is_tuned} aria-label={@name} tabindex="-1">
    <button
      class="plain picture"
      aria-label="Tune to {@name}"
      aria-pressed={@is_tuned}
      on.click={tuner.tune_to(station.find.plane, station.find.by_ratio)}
    >
      <Thumbnail
        key={(@fingerprint, station.find.touch_up, @inks.of_dot)}
        station={station}
        inks={@inks}
      />
    </button>
    <div class="about">
      <input
        aria-label="Name of {@name}"
        maxlength="40"
        value={@typed else @name}
        on.input={@typed = value}
        on.change={
          stations.rename(station.find.id, value)
          @typed = none
        }
      />
      <p class="score">"Signal " <b>"{station.score}"</b> ", up from {station.start_score}"</p>
      if @sorted_by is some(grouping) { <p class="sorts">"Sorts the dots by {grouping.name}"</p> }
      if station.find.could_be_chance {
        <p class="doubt">"Could be chance: pure static this size scores about as well."</p>
      }
    </div>
    <button
      class="ghost icon small"
      aria-label="Forget {@name}"
      on.click={forgetting.forget(station.find.id)}
    >
      <Icon name={icons.x}/>
    </button>
    if tuner.taken_from == station.find.id and not @is_tuned {
      <button
        class="keep small"
        aria-label="Keep this view as {@name}"
        on.click={touch_up.keep_view(station.find.id)}
      >
        "Keep this view"
      </button>
    }
    <Recipe angle={station.find.plane} by_ratio={station.find.by_ratio} shows_formulas={@is_tuned}/>
  </article>
}

view Recipe(angle: Plane, by_ratio: [Int], shows_formulas: Bool) {
  live names = tuner.table.dials.map(column => column.name)
  live made = recipe.of(angle)

  <ul class="recipe" aria-label="Recipe">
    for part in @made.ingredients {
      <li>
        <span class="column">
          <span>{@names[part.column]}</span>
          if by_ratio.has(part.column) { <small>" by ratio"</small> }
        </span>
        <span class="bar" style.width="{min(2 * part.percent, 100)}%"></span>
        <span>" {part.percent}%"</span>
      </li>
    }
    if @made.rest > 0 {
      <li class="muted"><span>"The rest"</span><span></span><span>" {@made.rest}%"</span></li>
    }
  </ul>
  if shows_formulas {
    <dl>
      for axis in Axis.all {
        <dt>{axis.name}</dt>
        <dd>
          for index, term in recipe.terms(angle, axis, @names, by_ratio: by_ratio) key index {
            <span>"{term} "</span>
          }
        </dd>
      }
    </dl>
    <p class="aside">
      if by_ratio.is_empty() { "Each column" } else { "Each column, or its logarithm," }
      " is counted in standard deviations from its mean."
    </p>
  }
}

view Thumbnail(station: Station, inks: paint.Inks) {
  fn draw(canvas: HTMLCanvasElement) {
    pen = canvas.get_context("2d") else return
    dots = shadow.picture(station.cloud.value, station.find.plane)
    paint.thumbnail(pen, dots, inks, thumbnail_width)
  }

  <canvas width={thumbnail_width} height={thumbnail_width} on.mount={draw(element)}></canvas>
}
