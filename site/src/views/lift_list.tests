import test_tabs { css, open_tab }

with test_tabs

// For example, G1 lands 14.5 ft east and 51.5 ft north of A, which is 53.51 ft away. The row for
// 60 ft gives 118,000 lb, and the girder and its rigging weigh 54,000 lb.
test "the example's girders are each listed once, with their worst moment" {
  tab = open_tab("/")
  expect tab.texts(css(".verdict")) == ["11 of 12 girders set from 4 positions"]
  expect tab.texts(css(".group h3, .group b")).join(" ")
    == "Unliftable G5 Position A G1 G2 G3 G4 Position B G8 Position C G6 G7 Position D G9 G10 G11 G12"
  expect tab.texts(css(".tone-1 .lift-row .muted"))
    == ["53.6 ft at landing", "46.7 ft at pickup", "46.7 ft at pickup", "46.7 ft at pickup"]
  expect tab.texts(css(".tone-1 .usage")) == ["45.8%", "37.0%", "37.0%", "37.0%"]
  expect tab.texts(css(".lift-row.critical b")) == ["G6", "G7"]
  expect tab.texts(css(".reason"))
    == ["From C, off T2: At 73.3 ft the load is 92.1% of the chart, over the 90% limit."]
}
