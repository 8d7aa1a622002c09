import test_tabs { css, open_tab }
import server/scenarios
import ./main { play }
import ./team { greeter }

test "a new club has the classics, and can add to them" with scenarios, test_tabs {
  play(() => {
    tab = greeter("ann").open_tab("/")
    expect tab.count(css("li")) == 16
    tab.type("Target's name", "Crab Nebula")
    tab.click("Add to the sky list")
    expect tab.texts(css("li")).last() == "Crab Nebula"
  })
}

test "no two targets share a name, however it's typed" with scenarios {
  play(() => {
    ann = greeter("ann")
    _ = ann.send(Server.targets.add("Crab Nebula", :nebula))
    expect ann.send(Server.targets.add(" crab nebula", :nebula)) fails e
      and e.message == "Crab Nebula is already on the sky list."
    expect ann.send(Server.targets.add("MARS", :planet)) fails e
      and e.message == "Mars is already on the sky list."
  })
}
