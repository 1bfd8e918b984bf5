import ./header { Header, described, unit_of_column }
import ./units { System }

test "a column's name gives its unit, or else the system does" {
  expect described("Date,Temp (°F),wind_m/s,Rain in mm", system: :imperial)
    == "Warmth is “Temp (°F)” in °F, wind is “wind_m/s” in m/s, and rain is “Rain in mm” in mm."
  expect described("day,rain,wind,warmth", system: :imperial)
    == "Warmth is “warmth” in °F, wind is “wind” in mph, and rain is “rain” in in."
}

test "“in” means inches in “Rain (in)”, but not in “Rain in town”" {
  expect unit_in("Rain (in)", :rain) == :inches
  expect unit_in("Rain in town", :rain) is none
}

test "each way of spelling a unit is known" {
  spellings: List<(Measure, Unit, Text)> = [
    (:warmth, :celsius, "°C degC Celsius"),
    (:warmth, :fahrenheit, "°F degF Fahrenheit"),
    (:wind, :kilometers_an_hour, "km/h kmh kph"),
    (:wind, :miles_an_hour, "mph mp/h"),
    (:wind, :meters_a_second, "m/s ms mps"),
    (:wind, :knots, "kn kt kts knots"),
    (:rain, :millimeters, "mm mm/day millimeters millimetres"),
    (:rain, :centimeters, "cm centimeters centimetres"),
    (:rain, :inches, "in inch inches"),
  ]
  for (measure, unit, words) in spellings {
    for word in words.words() { expect unit_in("{measure.name} ({word})", measure) == unit }
  }
}

test "a unit isn't overlooked for the way that it's written" {
  expect described("date,TempHighF,wind (m/sec),rain (in/day)")
    == "Warmth is “TempHighF” in °F, wind is “wind (m/sec)” in m/s, and rain is “rain (in/day)” in in."
}

test "a named unit is the one that's used, however the name is put together" {
  system = each(System.metric, System.imperial)
  spellings: List<(Measure, Unit, Text)> = [
    (:warmth, :celsius, "C,℃,deg C"),
    (:warmth, :fahrenheit, "F,℉,degrees Fahrenheit"),
    (:wind, :kilometers_an_hour, "Kmph,km/hr,km_h,km h-1,kilometres per hour,kilometers/hour"),
    (:wind, :miles_an_hour, "MPH,mi/h,miles per hour,miles/hr"),
    (:wind, :meters_a_second, "m/sec,m s-1,m_s,meters per second,metres/second"),
    (:wind, :knots, "Knot,KTS"),
    (:rain, :millimeters, "MM,mm/d,mm per day"),
    (:rain, :centimeters, "Cm,cm/day"),
    (:rain, :inches, "In,ins,in/day,in per day,inches/day,Inches"),
  ]
  for (measure, unit, names) in spellings {
    for name in names.split(',') {
      title = measure.label
      capitalized = "{name.first_bytes(1).upper_ascii()}{name[name.first_bytes(1).size..]}"
      for column in [
        "{title} ({name})",
        "{title}_{name}",
        "{title} in {name}",
        "{title} [{name}] daily",
        "{title}Avg{capitalized}",
      ] {
        expect unit_of_column(column, measure, system) == unit
      }
    }
  }
}

test "kelvins, Beaufort and tenths are all known to be strange" {
  (at, name) = each(
    (1, "temp (K)"),
    (1, "temp_kelvin"),
    (1, "TMAX (tenths of °C)"),
    (2, "Wind force"),
    (2, "wind (0,1 m/s)"),
    (3, "rain (0.1 mm)"),
    (3, "rain (1/10 mm)"),
  )
  var cells: List<Text> = ["date", "temp", "wind force (km/h)", "rain"]
  cells[at] = name
  header = Header.read(cells, :metric) else panic("it has every column")
  expect header.choice == :flawed(:strange_unit(name))
}
