// Scenes that read the names on the map, and measure them.
import test_tabs { BrowserTab, css }
import server/scenarios
import ./main { play }
import ./party { joined, new_table }

with scenarios, test_tabs

// The map is drawn once there's a test.
fn map_on_phone(names: [Text]) -> BrowserTab {
  friends = new_table(names.map(name => joined(name)))
  friends[0].deal()
  friends[0].mix_with(friends[1])
  tab = friends[0].open_tab()
  tab.resize(320, 640)
  tab
}

test "the map shows which Christopher is which" {
  set_time_limit(2m)
  play(() => {
    names: List<Text> = ["Christopher A", "Christopher B", "Alessandria", "Александрина"]
    expect map_on_phone(names).texts(css("svg .name")) == names
  })
}

// A name has up to 16 characters, so these fill it. They differ only at the end or in the middle,
// and the second kind is about as wide as a name can be.
test "at a table of any size, every label differs, fits the map, and covers no label or jar" {
  set_time_limit(2m)
  (start, end) = each(("Christopher No ", ""), ("WWWWWWWWWW", "WWWWW"))
  count = each(4..=12)
  play(() => {
    tab = map_on_phone(List.filled_by(count, i => "{start}{"ABCDEFGHIJKL"[i..i + 1]}{end}"))
    (map, jars) = (tab.bounding_box(css("figure svg")), tab.bounding_boxes(css("figure .glass")))
    labels = tab.bounding_boxes(css("svg .name"))
    for i, label in labels {
      expect map.x <= label.x and label.x + label.width <= map.x + map.width
      expect map.y <= label.y and label.y + label.height <= map.y + map.height
      for other in 0..count {
        if other == i { continue }
        expect not label.overlaps(labels[other]) and not label.overlaps(jars[other])
      }
    }

    expect Set.of(tab.texts(css("svg .name"))).size == count
  })
}
