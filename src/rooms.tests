import test_tabs { css }
import server/scenarios
import ./account { joined, signed_in }
import ./main { play }

test "a manager adds rooms, but not two with one name" with scenarios, test_tabs {
  play(() => {
    tab = signed_in("admin").open_tab("/")
    for name in ["Anechoic", "Reverb", "anechoic "] {
      tab.type("New room", name)
      tab.click("Add room")
    }

    expect tab.is_visible("There's already a room called Anechoic.")
    expect tab.texts(css(".room-name")) == ["Anechoic", "Reverb"]
  })
}

test "a researcher can't add a room" with scenarios {
  play(() => {
    expect joined("ann").send(Server.rooms.add("Den")) fails e and e.kind is :forbidden
  })
}
