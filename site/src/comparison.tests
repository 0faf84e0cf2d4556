// The table and the chart that compare the pinned sites. Their verdicts are in verdicts.tests.
import test_tabs { BrowserTab, css, open_blank_tab, open_tab }
import ./model { figure }
import ./steps { pin_at, search, text_of, translation_of }

with test_tabs

test "pinned sites keep their figures, and are listed from the safest" {
  set_time_limit(120s)
  tab = open_tab("/")
  expect tab.count(css(".comparison .empty")) == 1
  pin_at(tab, "x=146&y=64")
  first = text_of(tab, "aside output")
  pin_at(tab, "x=125&y=44")
  second = text_of(tab, "aside output")
  pin_at(tab, "x=190&y=15")
  third = text_of(tab, "aside output")
  expect text_of(tab, ".pin-number") == "2|3|1"
  expect text_of(tab, ".site-risk, .site-drive") == "{second}|{third}|{first}"
  expect text_of(tab, ".site-reach") == "4 of 5|4 of 5|4 of 5"
  tab.click("Typical drive")
  expect text_of(tab, ".pin-number") == "2|1|3"
}

test "ticking targets changes the comparison" {
  tab = open_tab("/")
  pin_at(tab, "x=125&y=44")
  pin_at(tab, "x=146&y=64")
  for label in ["Hot spring", "Canyon strata", "Lava outcrop"] { tab.click(label) }
  expect text_of(tab, ".site-reach") == "1 of 2|1 of 2"
  expect tab.texts(css(".site-drive"))[1] == text_of(tab, ".drives .target-lakebed strong")
}

test "a site that reaches no target has no drive, and sorts after one that does" {
  tab = open_tab("/?region=24&lander=precision&x=0&y=35&heading=62")
  tab.click("Pin this site")
  pin_at(tab, "region=24")
  tab.click("Typical drive")
  expect text_of(tab, ".pin-number") == "2|1"
  expect tab.texts(css(".site-drive"))[1] == "None" and tab.texts(css(".site-reach"))[1] == "0 of 5"
  expect tab.count(css(".trade .dot")) == 1
}

test "the Stranded column sorts by number, with None as the largest" {
  tab = open_blank_tab()
  for query in ["x=39&y=30", "lander=precision&x=26&y=36", "x=3&y=15", "x=51&y=30"] {
    pin_at(tab, query)
  }

  tab.click("Mesa caprock")
  sort = css("th button", text: "Stranded")
  tab.click(sort)
  expect text_of(tab, ".site-stranded") == "0.0%|6.0%|27.6%|None"
  tab.click(sort)
  expect text_of(tab, ".site-stranded") == "None|27.6%|6.0%|0.0%"
}

test "the table sorts by the off-aim risk, the fit, the verdict and the drive" {
  set_time_limit(120s)
  tab = open_tab("/")
  search(tab)
  tab.click("Pin all")
  tab.click("Pin this site")
  for (column, order) in [
    ("Off aim", "6|2|4|5|1|3|7"),
    ("Verdict", "1|6|2|3|4|5|7"),
    ("Fit", "6|2|4|5|1|3|7"),
    ("Typical drive", "1|6|2|3|7|4|5"),
  ] {
    tab.click(css(".compared th button", text: column))
    expect text_of(tab, ".pin-number") == order
  }
}

test "a pin's row gives the figures that the panel does" {
  tab = open_tab("/?region=23&x=90&y=40&heading=80&skip=spring&error=500")
  tab.click("Pin this site")
  expect text_of(tab, ".risk output, .off-aim strong, .stranded strong, .drives output")
    == "5.8%|18.9%|0.1%|10.6 km"
  expect text_of(tab, ".site-risk, .site-off-aim, .site-stranded, .site-drive, .site-reach")
    == "5.8%|18.9%|0.1%|10.6 km|2 of 4"
  expect text_of(tab, ".fit > *") == "Doesn't fit|Exposure 19.0% is over the 5.0% ceiling"
  expect text_of(tab, ".site-fit > *") == "Doesn't fit|Exposure 19.0% is over 5.0%"
}

test "the chart puts a site where its axes say that its figures are" {
  tab = open_tab("/")
  pin_at(tab, "x=125&y=44")
  pin_at(tab, "x=146&y=64")
  (risk, drive) = text_of(tab, "aside output").cut('|')
  expect text_of(tab, ".risk-tick") == "0%|10%|20%|30%|40%"
  expect text_of(tab, ".drive-tick") == "0 km|2 km|4 km|6 km|8 km"

  (x, y) = translation_of(tab, ".dot.beaten[data-site='2']")
  expect ((x - 42.0) / 300.0 * 8.0).is_near(figure(drive else ""), 0.06)
  expect ((216.0 - y) / 200.0 * 40.0).is_near(figure(risk), 0.02)
  expect translation_of(tab, ".trade .now") == (x, y)
}

// The chart's dashed ring and dots. The caption has to explain them just when there are some.
fn marks(tab: BrowserTab) -> Text {
  var marked = tab.texts(css(".dot circle[stroke-dasharray] + text"))
  if tab.count(css(".now[stroke-dasharray]")) > 0 { marked.push("ring") }
  expect tab.has_text(css(".trade figcaption"), "dashed dot or ring") == not marked.is_empty()
  marked.join("|")
}

test "a dot or the ring is marked while it reaches fewer ticked targets than another" {
  tab = open_tab("/?lander=precision&x=26&y=36")
  tab.click("Pin this site")
  expect text_of(tab, ".site-risk, .site-stranded, .site-drive, .site-reach")
    == "16.3%|1.7%|0.5 km|1 of 5"
  expect marks(tab) == ""
  tab.visit("/?x=125&y=44")
  expect marks(tab) == "1"
  tab.click("Pin this site")
  tab.click("Go to site 1")
  expect marks(tab) == "1|ring"
  tab.click("Remove site 1")
  expect marks(tab) == "ring"

  // Each now reaches one ticked target, though not the same one.
  for label in ["Lakebed clays", "Hot spring", "Canyon strata"] { tab.click(label) }
  expect marks(tab) == ""
}

test "a site or an oval that's left off the chart gets no mark to explain" {
  tab = open_tab("/?region=24")
  tab.click("Pin this site")
  pin_at(tab, "region=24&lander=precision&x=0&y=35&heading=62")
  expect tab.count(css(".trade circle")) == 1 and marks(tab) == ""
}
