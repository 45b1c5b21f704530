import test_tabs { css, open_tab }
import ./helpers { rows }

with test_tabs

test "the page opens on the sample, with its ranges joined" {
  tab = open_tab("/")
  expect rows(tab)[..6] == [
    "acetylene, 171–74, 173f", "Alexandria. See Pharos (Alexandria)", "Argand, Aimé, 71–73, 72",
    "beacons. See seamarks", "Bell Rock, xi, 88–104, 90", "building of, 89–101, 93f",
  ]
  expect tab.texts(css(".entries .locators i"))[..2] == ["72", "90"]
}
