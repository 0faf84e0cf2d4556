// The two settings, the off-aim risk, and whether a site fits.
import test_tabs { BrowserTab, css, open_tab, wait }
import ./steps { pin_at, set_ceiling, settings, text_of }

with test_tabs

fn risks(tab: BrowserTab) -> Text { text_of(tab, ".risk output, .off-aim strong") }

test "the first site doesn't fit the starting settings" {
  tab = open_tab("/")
  expect settings(tab) == "300|5.0" and risks(tab) == "35.3%|40.0%"
  expect text_of(tab, ".fit > *") == "Doesn't fit|Exposure 40.0% is over the 5.0% ceiling"
}

test "the off-aim risk starts at the risk, and grows with the error" {
  tab = open_tab("/?x=125&y=44")
  for (error, figure) in [
    ("0", "6.3%"), ("100", "7.1%"), ("300", "9.0%"), ("500", "11.3%"), ("1,000", "17.2%"),
  ] {
    tab.type("Aim error", "{error} m")
    expect risks(tab) == "6.3%|{figure}"
  }
}

test "an aim that's off the map counts" { expect risks(open_tab("/?x=0&y=15")) == "51.4%|62.6%" }

test "a site fits a ceiling that equals its exposure and no lower one, as a pin and after a reload too" {
  set_time_limit(120s)
  tab = open_tab("/?x=125&y=44")
  tab.click("Pin this site")
  for (ceiling, note, brief) in [
    ("9.0", "Fits|Exposure 9.0% is within the 9.0% ceiling", "Fits|Exposure 9.0% is within 9.0%"),
    (
      "8.9",
      "Doesn't fit|Exposure 9.0% is over the 8.9% ceiling",
      "Doesn't fit|Exposure 9.0% is over 8.9%",
    ),
  ] {
    set_ceiling(tab, ceiling)
    expect text_of(tab, ".fit > *") == note and text_of(tab, ".site-fit > *") == brief
    wait(210ms)
    tab.reload()
    expect text_of(tab, ".fit > *") == note and text_of(tab, ".site-fit > *") == brief
  }
}

test "the stranded figure counts toward the exposure, and a site needs a target in reach" {
  tab = open_tab("/?lander=precision&x=26&y=36&error=0&ceiling=17.9")
  expect risks(tab) == "16.3%|16.3%" and text_of(tab, ".stranded strong") == "1.7%"
  expect text_of(tab, ".fit > *") == "Doesn't fit|Exposure 18.0% is over the 17.9% ceiling"
  tab.click("Mesa caprock")
  expect text_of(tab, ".fit > *") == "Doesn't fit|No ticked target is in reach"
}

test "each pin has its own off-aim risk and fit, which follow the settings and change no verdict" {
  set_time_limit(120s)
  tab = open_tab("/?x=0&y=15")
  tab.click("Pin this site")
  pin_at(tab, "x=125&y=44&ceiling=7.0")
  tab.click("Precision")
  figures = ".site-risk, .site-off-aim, .site-fit .badge, .verdict"
  expect text_of(tab, figures)
    == "6.3%|9.0%|Doesn't fit|Unbeaten|51.4%|62.6%|Doesn't fit|Beaten by site 2"
  tab.type("Aim error", "0 m")
  expect text_of(tab, figures) == "6.3%|6.3%|Fits|Unbeaten|51.4%|51.4%|Doesn't fit|Beaten by site 2"
  for label in ["Lakebed clays", "Hot spring", "Canyon strata", "Lava outcrop"] { tab.click(label) }
  expect tab.texts(css(".site-fit > *"))[..2] == ["Doesn't fit", "No ticked target is in reach"]
}
