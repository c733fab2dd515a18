import test_tabs { css, role, wait }
import ../steps { open_page, pull }

with test_tabs

test "the tables that are listed, saved and copied are those of the curves" {
  tab = open_page()
  pull(tab, (255, 255), (85, 255))
  tab.click(role(:tab, "Green"))
  pull(tab, (0, 0), (10, 10))
  tab.click(role(:tab, "Blue"))
  tab.click("Invert")
  tab.click("Lookup tables")
  wait(1s)
  expect tab.texts(css("tbody tr:has(.ink-red)"))[..3] == ["0 0 30 255", "1 3 30 255", "2 6 30 255"]
  expect not tab.overflows_horizontally(css(".levels"))
  tab.scroll_by(css(".levels"), 0.0, 99_999.0)
  wait(1s)
  expect tab.texts(css("tbody tr:has(.ink-red)")).last() == "255 255 255 0"

  for button in ["Save CSV", "Save .cube", "Copy CSV"] { tab.click(button) }
  saved = tab.downloads()
  expect saved.map(file => file.name) == ["lake-curves.csv", "lake-curves.cube"]
  csv = saved[0].text()
  expect csv.starts_with("input,red,green,blue\n0,0,30,255\n1,3,30,255\n")
  expect csv.ends_with("\n254,255,255,3\n255,255,255,0\n") and csv.lines().size == 257
  expect saved[1].text().lines()[..3]
    == [`TITLE "Misty lake"`, "LUT_1D_SIZE 256", "0.000000 0.117647 1.000000"]
  expect tab.copied() == csv

  tab.click("Close")
  expect tab.count(css("tbody")) == 0
}

test "the four columns are even, and all fit a phone" {
  tab = open_page()
  tab.resize(360, 700)
  tab.click("Lookup tables")
  wait(1s)
  expect not tab.overflows_horizontally(css(".levels"))
  widths = tab.bounding_boxes(css("thead th")).map(box => box.width)
  expect widths.size == 4 and widths.all(width => width.is_near(widths[0], 1.0))
}
