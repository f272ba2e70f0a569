// What a player is shown.
import ./atlas
import ./chart
import ./evidence { Minute }
import ./speech
import ./state { State }
import ./towing

// The world begins at eight in the morning.
pub fn time_of_day(minute: Minute) -> Text {
  "{((8 + minute / 60) % 24).zero_pad(2)}:{(minute % 60).zero_pad(2)}"
}

// A driver sees the real state of each way out, beside what the voice thinks of it.
pub fn look(state: State, name: Str) -> Text {
  driver = state.driver(name)
  if driver.activity is :busy(task, until) {
    return "{time_of_day(state.now)}. You're {task.description()}, with {until - state.now} min to go."
  }

  terrain = state.terrain
  trend = match (terrain.heading_for - terrain.level).sign() {
    1 => "rising"
    -1 => "falling"
    else => "steady"
  }

  var lines: List<Text> = [
    "{time_of_day(state.now)} at {driver.place.title}. The reservoir is {terrain.level}% full and {trend}.",
  ]

  ways_out = atlas.legs_from(driver.place).sorted_by(leg => leg.to().name)
  for leg in ways_out {
    seen = match terrain.surface(leg.stretch) {
      :dry => "dry road"
      :flooded => "flooded road"
      :lake => "open water"
    }

    believes = state.voice.believes(leg.stretch, state.now)
    opinion = if believes == terrain.is_dry(leg.stretch) {
      ""
    } else if believes {
      "(the voice thinks you can drive it)"
    } else {
      "(the voice thinks you can't)"
    }

    lines.push(
      "  {leg.to().name.pad_end(9)} {leg.stretch.km} km  {seen.pad_end(13)} {opinion}".trim_end()
    )
  }

  for leg in ways_out.filter(leg => state.rewards.has(leg.stretch)) {
    truth = if terrain.is_dry(leg.stretch) { "open" } else { "closed" }
    lines.push("There's a reward for `report {leg.to().name} {truth}`.")
  }

  nearby = state.motorists.filter(motorist => towing.is_within_reach(motorist, driver.place))
  if not nearby.is_empty() {
    lines.push("In the water nearby: {nearby.map(one => copy one.name).join(", ")}. Try `tow`.")
  }

  if driver.parcel is some(parcel) {
    lines.push("You're carrying {parcel.description(state.now)}.")
  }

  lines.push("You have ${driver.cash}. Your record is {speech.record_of(state.voice, name)}.")
  lines.join("\n")
}

pub fn map(state: State, name: Str) -> Text {
  splashes = state.motorists.filter_map(motorist => {
    :stranded(leg, _) = motorist.progress else return none
    some(leg.stretch)
  })

  chart.draw(state.voice.believed_roads(state.now), splashes, state.driver(name).place)
}

pub fn scores(state: State) -> Text {
  ranking = state.drivers.all().to_list().sorted_by(((_, driver)) => -driver.cash)
  var lines = List<Text>()
  for i, (name, driver) in ranking.first_items(10) {
    cash = "${driver.cash}".pad_start(7)
    lines.push(
      "{"{i + 1}".pad_start(3)}. {name.pad_end(16)} {cash}  {speech.record_of(state.voice, name)}"
    )
  }

  lines.join("\n")
}
