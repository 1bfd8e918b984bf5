// What the page makes of a pasted header, from the dialog to the day's card.
import test_tabs { BrowserTab, css }
import ./driver { card_readings, change_text, headline, open_for_a_day }

with test_tabs

// Returns the readings on the day's card.
fn chase(tab: BrowserTab, header: Str, cells: Str) -> Text {
  change_text(tab, "# A\n{header}\n2026-01-01,{cells}")
  tab.press_in(css("#ribbons"), "down")
  card_readings(tab)
}

test "a name in camel case doesn't make a bad day perfect" {
  set_time_limit(120s)
  tab = open_for_a_day()
  for (header, cells, readings) in [
    ("date,temperatureMin,temperatureMax,windSpeed,precip", "20,34,10,0", "34 °C, 10 km/h, 0 mm"),
    ("date,TempLowF,TempHighF,WindAvgMPH,PrecipIn", "68,95,5,0", "35 °C, 8.05 km/h, 0 mm"),
    ("date,temp,wind,precipRate,precipTotal", "22,5,0.5,8", "22 °C, 5 km/h, 8 mm"),
    ("date,temp,windBearing,windSpeed,rain", "22,10,60,0", "22 °C, 60 km/h, 0 mm"),
  ] {
    expect chase(tab, header, cells) == readings
    expect headline(tab) == "0 perfect days out of 1"
  }
}

test "abbreviations, gusts, minutes, and a low or a rate by itself are all read" {
  set_time_limit(120s)
  tab = open_for_a_day()
  for (header, cells) in [
    ("Date,tMin,tMax,WSpd,Prcp", "12,22,5,0"),
    (
      "Date,MinTemp,MaxTemp,Rainfall,WindGustDir,WindGustSpeed,WindSpeed9am,RainToday",
      "12,22,0,NW,44,5,No",
    ),
    ("date,Min temp,Wind speed (10 min mean),Wind direction,Rain rate", "22,5,270,0"),
  ] {
    expect chase(tab, header, cells) == "22 °C, 5 km/h, 0 mm"
    expect headline(tab) == "1 perfect day out of 1"
  }
}

test "a low doesn't win over its high, nor a rate over the rain, in either order" {
  set_time_limit(180s)
  tab = open_for_a_day()
  (hot, windy, wet) = ("35 °C, 6 km/h, 0 mm", "22 °C, 60 km/h, 0 mm", "22 °C, 6 km/h, 8 mm")
  for (names, cells, others, other_cells, readings) in [
    ("Min temp,Max temp (24 hours)", "22,35", "wind,rain", "6,0", hot),
    ("Temp Lo,Temp Hi", "22,35", "wind,rain", "6,0", hot),
    ("Minneapolis temp min,Minneapolis temp max", "22,35", "wind,rain", "6,0", hot),
    ("Min wind,Max wind (10 min mean)", "5,60", "temp,rain", "22,0", windy),
    ("Rain rate,Rain (24 hours)", "0.5,8", "temp,wind", "22,6", wet),
  ] {
    expect chase(tab, "date,{names},{others}", "{cells},{other_cells}") == readings
    expect headline(tab) == "0 perfect days out of 1"
    expect chase(tab, "date,{swapped(names)},{others}", "{swapped(cells)},{other_cells}")
      == readings
  }
}

fn swapped(pair: Str) -> Text { pair.split(',').list().reversed().join(",") }
