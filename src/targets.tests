import calls { Edit }
import test_tabs { css }
import server/scenarios
import ./helpers/accounts { greeter, organizer }
import ./helpers/sample_club { busy_club }
import ./main { play }

const crab = TargetDetails { name: "Crab Nebula", kind: :nebula }

test "a greeter adds to the classics, and an organizer corrects it" with scenarios, test_tabs {
  play(() => {
    tab = greeter("ann").open_tab("/sky")
    expect tab.count(css(".target-card")) == 16
    tab.click("Add a target")
    tab.type("Target's name", "Crabb Nebula")
    tab.type("Kind", "nebula")
    tab.click("Save target")
    expect tab.texts(css(".target-card h3")).last() == "Crabb Nebula"
    expect not tab.is_visible("Correct Crabb Nebula")

    office = organizer().open_tab("/sky")
    office.click("Correct Crabb Nebula")
    office.type("Target's name", "Crab Nebula")
    office.click("Save target")
    expect office.texts(css(".target-card h3")).last() == "Crab Nebula"
  })
}

test "no two targets share a name, however it's typed" with scenarios {
  play(() => {
    boss = organizer()
    id = boss.send(Server.targets.add(crab))
    expect boss.send(Server.targets.add(TargetDetails { ..crab, name: " crab nebula" })) fails e
      and e.message == "Crab Nebula is already on the sky list."
    renaming = Edit.of(crab, TargetDetails { ..crab, name: "MARS" })
    expect boss.send(Server.targets.correct(id, renaming)) fails e
      and e.message == "Mars is already on the sky list."
    _ = boss.send(Server.targets.correct(id, Edit.of(crab, TargetDetails { ..crab, kind: :star })))
  })
}

test "a greeter can't correct a target, and nobody can correct a classic" with scenarios {
  play(() => {
    (ann, change) = (greeter("ann"), Edit.of(crab, TargetDetails { ..crab, name: "M1" }))
    id = ann.send(Server.targets.add(crab))
    expect ann.send(Server.targets.correct(id, change)) fails e
      and e.message == "Only an organizer can correct the sky list."
    expect organizer().send(Server.targets.correct("saturn", change)) fails e
      and e.kind is :not_found
  })
}

test "the sky list and a new plan show how many are waiting for each target"
    with scenarios, test_tabs {
  play(() => {
    tab = busy_club().boss.open_tab("/sky")

    // Six wished for Saturn, but one has joined and another doesn't want to be contacted.
    expect tab.texts(css(".target-card"))[..4] == [
      "Saturn's rings 4 waiting · 0 met",
      "Jupiter's moons 4 waiting · 0 met",
      "Orion Nebula 4 waiting · 0 met",
      "Andromeda Galaxy 1 waiting · 0 met",
    ]
    expect tab.texts(css(".target-card")).has("Pleiades 0 waiting · 2 met")
      and tab.count(css(".bar")) == 7
    expect tab.attribute(css(".target-card:nth-child(4) .bar"), "style")?.contains("25%") == true

    tab.visit("/new-night")
    expect tab.texts(css(".tile"))[..3]
      == ["Saturn's rings 4 waiting", "Jupiter's moons 4 waiting", "Mars"]
  })
}

test "a phone's curly apostrophe doesn't make a second Saturn" with scenarios {
  play(() => {
    adding = Server.targets.add(TargetDetails { name: "Saturn’s rings", kind: :planet })
    expect greeter("ann").send(adding) fails e
      and e.message == "Saturn's rings is already on the sky list."
  })
}
