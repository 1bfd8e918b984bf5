import json
import test_tabs { css, open_tab, role }
import ./driver {
  change_text, headline, listed_towns, open_for_a_day, open_three_towns, paste, replace_in_text,
  table_of, three_towns, town_scores, verdict, welcome_any_weather,
}
import ./samples { plain_header }

with test_tabs

test "pasted towns get their best route, and are kept after a reload" {
  tab = open_three_towns()
  tab.reload()
  expect headline(tab) == "9 perfect days out of 10"
  expect tab.is_visible(
    "With 2 moves, that’s 4 more than staying put in Cove, the best single town."
  )
  tab.click("Paste your weather")
  expect tab.value("Daily weather") == table_of(three_towns)
  expect verdict(tab)
    == "3 towns, from 2026-01-01 to 2026-01-10. In all, 7 days lack a reading and can’t be perfect."
}

test "she can visit a continent and come back to her towns, or forget them" {
  tab = open_three_towns()
  tab.click("New continent")
  expect headline(tab).ends_with("out of 365")
  tab.click("Your towns")
  expect headline(tab) == "9 perfect days out of 10"
  tab.click("Paste your weather")
  tab.type("Daily weather", "")
  tab.click("Forget my towns")
  expect headline(tab).ends_with("out of 365") and not tab.is_visible("Your towns")
}

test "a mistake can't be used, and closing the dialog keeps both the draft and the old towns" {
  tab = open_three_towns()
  text = "town,date,warmth,wind,rain\nOslo,2026-01-01,mild,2,3"
  paste(tab, text)
  expect verdict(tab) == "Line 2: “mild” should be a number for warmth, or left blank."
  expect tab.is_disabled("Chase this weather")
  tab.press("escape")
  expect headline(tab) == "9 perfect days out of 10"
  tab.click("Paste your weather")
  expect tab.value("Daily weather") == text
}

test "records that are shorter than the shortest stay have no route until she shortens it" {
  tab = open_three_towns()
  tab.type("Shortest stay", "11")
  expect headline(tab) == "No route fits"
  tab.type("Shortest stay", "10")
  expect headline(tab) == "5 perfect days out of 10"
}

test "she chooses the year, and the units of unlabeled columns" {
  tab = open_for_a_day()
  paste(tab, "town,date,warmth,wind,rain\nAustin,2020-05-01,72,5,0\nAustin,2024-05-01,40,5,0")
  expect tab.value("Year to travel") == "2024"
  tab.type("Year to travel", "2020")
  tab.type("If a column names no unit", "°F, mph, inches")
  expect verdict(tab) == "1 town, from 2020-05-01 to 2020-05-01."
  tab.click("Chase this weather")
  expect headline(tab) == "1 perfect day out of 1"
}

test "switching the sliders' units doesn't change what her pasted numbers mean" {
  tab = open_three_towns()
  tab.click("°F")
  expect headline(tab) == "9 perfect days out of 10"
  tab.reload()
  expect headline(tab) == "9 perfect days out of 10"
}

test "a header with no rows can't be used" {
  tab = open_tab("/")
  paste(tab, "town,date,warmth,wind,rain")
  expect verdict(tab) == "There are no rows of weather yet."
  expect tab.is_disabled("Chase this weather")
}

test "her towns can be used even if the browser has no room to keep them" {
  tab = open_tab("/")
  tab.set_storage_full(true)
  tab.type("Most moves", "2")
  tab.type("Shortest stay", "2")
  change_text(tab, table_of(three_towns))
  expect headline(tab) == "9 perfect days out of 10"
}

test "the example is the continent's own weather, and never replaces her text" {
  tab = open_tab("/")
  invented = headline(tab)
  tab.click("Paste your weather")
  tab.click("Fill in an example")
  expect tab.is_disabled("Fill in an example")
  tab.click("Chase this weather")
  expect tab.texts(css(".map h2")) == ["Your towns"] and headline(tab) == invented
}

test "if her saved towns can no longer be read, she's told, and can forget them" {
  tab = open_three_towns()
  expect tab.texts(role(:alert)) == []
  tab.store(:local, "pasted", `{"text": "date,temp,wind,rain\n# Oslo\n2026-01-01,mild,2,3"}`)
  tab.reload()
  expect tab.texts(role(:alert)) == ["Your towns can’t be read. “Paste your weather” shows why."]
  tab.click("Paste your weather")
  expect verdict(tab) == "Line 3: “mild” should be a number for warmth, or left blank."
  tab.type("Daily weather", "")
  tab.click("Forget my towns")
  expect tab.texts(role(:alert)) == []
}

test "whatever text was saved, she sees either her towns or that they can't be read" {
  set_time_limit(120s)
  tab = open_three_towns()
  lines = table_of([("Ash", "##")]).lines()
  for kept in 1..8 {
    text = [0, 1, 2].filter(at => (kept >> at) % 2 == 1).map(at => "{lines[at]}\n").join("")
    tab.store(:local, "pasted", json.encode(Pasted { text }))
    is_usable = kept % 2 == 1 and kept > 1
    expect (tab.texts(css(".map h2")) == ["Your towns"]) == is_usable
    expect tab.count(role(:alert)) == Int(not is_usable)
  }
}

test "text that she hasn't used yet is kept after a reload" {
  tab = open_tab("/")
  paste(tab, "town,date,warmth,wind,rain\nOslo,2026-01-01,mild,2,3")
  tab.reload()
  tab.click("Paste your weather")
  expect tab.value("Daily weather") == "town,date,warmth,wind,rain\nOslo,2026-01-01,mild,2,3"
}

test "a dialog that was left open doesn't undo the towns that she adds in another tab" {
  (one, other) = (open_three_towns(), open_tab("/"))
  one.click("Paste your weather")
  change_text(other, table_of(three_towns + [("Dale", "##")]))
  one.click("Chase this weather")
  expect town_scores(other).ends_with("Cove has 5. Dale has 2.")
}

type Interruption = close | escape | reload | accept | new_tab

test "whatever either tab does next, her latest edit is in both dialogs" {
  set_time_limit(480s)
  var tabs = [open_three_towns(), open_tab("/")]
  for tab in tabs { tab.click("Paste your weather") }
  for interruption in Interruption.all {
    for at in 0..2 {
      text = table_of([("{interruption.name} {at}", "##")])
      tabs[0].type("Daily weather", text)
      system = ["imperial", "metric"][at]
      tabs[0].type("If a column names no unit", ["°F, mph, inches", "°C, km/h, mm"][at])
      match interruption {
        :close => tabs[at].click("Close")
        :escape => tabs[at].press_in("Daily weather", "escape")
        :reload => tabs[at].reload()
        :accept => tabs[at].click("Chase this weather")
        :new_tab => {
          tabs[at].close()
          tabs[at] = open_tab("/")
        }
      }

      tabs[at].click("Paste your weather")
      for tab in tabs {
        expect (tab.value("Daily weather"), tab.value("If a column names no unit"))
          == (text, system)
      }
    }
  }
}

test "she can give up her edits, and have the text of her towns again" {
  tab = open_three_towns()
  tab.click("Paste your weather")
  expect not tab.is_visible("Undo my edits")
  tab.type("Daily weather", "")
  tab.reload()
  tab.click("Paste your weather")
  tab.click("Undo my edits")
  expect tab.value("Daily weather") == table_of(three_towns)
}

test "in pasted text the last title wins, and the dialog names the towns so that she can tell" {
  tab = open_tab("/")
  row = "2026-01-01,20,5,0"
  paste(
    tab,
    "# Oslo\n# Source: Met Office\n{plain_header}\n{row}\n# Bath, UK\n{row}\n# end of data",
  )
  expect listed_towns(tab) == ["Source: Met Office", "Bath, UK"]
}

test "a trace and a calm are readings of 0, and a spreadsheet's error is a missing one" {
  tab = open_for_a_day()
  rows = "2026-01-01,20,5,T\n2026-01-02,20,calm,0\n2026-01-03,#DIV/0!,5,0\n2026-01-04,20,5,#VALUE!"
  paste(tab, "# Austin\n{plain_header}\n{rows}")
  expect verdict(tab)
    == "1 town, from 2026-01-01 to 2026-01-04. In all, 2 days lack a reading and can’t be perfect."
  tab.click("Chase this weather")
  expect headline(tab) == "2 perfect days out of 4"
  tab.type("Most rain", "0")
  expect headline(tab) == "2 perfect days out of 4"
  welcome_any_weather(tab)
  expect headline(tab) == "2 perfect days out of 4"
  tab.type("Least rain", "1")
  expect tab.texts(css(".rain output")) == ["1 mm or more"]
  expect town_scores(tab) == "Austin has 0."
}

test "tables that she pastes may share one header" {
  tab = open_for_a_day()
  change_text(tab, "# Oslo\n{plain_header}\n2026-01-01,22,5,0\n# Bergen\n2026-01-01,22,5,9")
  expect town_scores(tab) == "Oslo has 1. Bergen has 0."
}

test "a header is refused for a lacking measure, then for a unit, and then for an unsure column" {
  tab = open_for_a_day()
  paste(tab, "# A\ndate,Min temp,Max temp (sea level),Wind (Beaufort),tp\n2026-01-01,22,35,3,0")
  expect verdict(tab) == "Line 2: This header has no column for rain."
  replace_in_text(tab, "tp", "rain")
  expect verdict(tab) == "Line 2: “Wind (Beaufort)” is in a unit that this page can’t convert."
  replace_in_text(tab, "Wind (Beaufort)", "wind")
  expect verdict(tab)
    == "Line 2: The warmth could be “Min temp” or “Max temp (sea level)”. Rename the right one “warmth”, with its unit."
}

test "of two headers that lack as many measures, the later is reported" {
  tab = open_for_a_day()
  paste(tab, "# A\ndate,temp,ws,tp\ndate,t2m,wind,tp\n2026-01-01,22,5,0")
  expect verdict(tab) == "Line 3: This header has no column for warmth or rain."
}

test "a pasted divider keeps a header from the table below it, until she deletes it" {
  tab = open_for_a_day()
  oslo = "# Oslo\ndate,temp,wind,rain\n2026-01-01,22,5,0\n"
  paste(tab, "{oslo}--- next file ---\n# Bergen\n2026-01-01,22,5,9")
  expect verdict(tab)
    == "Line 6: The first row should name the columns: date, warmth, wind and rain."
  replace_in_text(tab, "--- next file ---\n", "")
  expect listed_towns(tab) == ["Oslo", "Bergen"]
}
