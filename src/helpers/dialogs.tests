// Opening and reading the message to a guest.
import test_tabs { BrowserTab }
import server/scenarios { TestClient }

// Opens the message about a change from the first screen.
pub fn write_to(client: TestClient, name: Str) -> BrowserTab {
  tab = client.open_tab("/")
  tab.click("Write to {name}")
  tab
}

// An open tab would reconnect at each jump of a long wait, more often than a scene allows.
pub fn draft(client: TestClient, name: Str) -> Text {
  tab = write_to(client, name)
  message = tab.value("Message")
  tab.close()
  message
}

pub fn ways_to_send(tab: BrowserTab) -> Int {
  ["Email", "Text", "Copy"].count(way => tab.is_visible(way))
}
