// Scenes that read the names on the map, and measure them.
import test_tabs { BrowserTab, css }
import server/scenarios
import ./main { play }
import ./party { gather }

with scenarios, test_tabs

// The map is drawn once there's a test.
fn map_on_phone(names: [Text]) -> BrowserTab {
  friends = gather(names.map(name => name[..]))
  friends[0].deal()
  friends[0].mix_with(friends[1])
  tab = friends[0].open_tab()
  tab.resize(320, 640)
  tab
}

test "the map shows which Christopher is which" {
  set_time_limit(2m)
  play(() => {
    labels = map_on_phone(["Christopher A", "Christopher B", "Cy", "Di"]).texts(css("svg .name"))
    expect labels[0].ends_with("A") and labels[1].ends_with("B")
  })
}
