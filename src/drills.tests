import test_tabs { css }
import server/scenarios
import ./account { joined }
import ./main { play }
import ./people { invited }

with scenarios

test "a controller creates drills, which only they see, newest first" with test_tabs {
  play(() => {
    tab = invited("Cora", :controller).0.open_tab("/")
    for title in ["Night shift", "Offshore quake"] {
      tab.visit("/")
      tab.click("New drill")
      tab.type("Title", title)
      tab.click("Create drill")
    }

    tab.visit("/")
    expect tab.texts(css(".drill h3")) == ["Offshore quake", "Night shift"]
    expect invited("Dev", :controller).0.send(Server.drills.list()).is_empty()
  })
}

test "a member can't create a drill" with test_tabs {
  play(() => {
    ana = joined("Ana")
    tab = ana.open_tab("/")
    expect tab.is_visible("You aren't in a drill yet") and not tab.is_visible("New drill")
    creating = Server.drills.create(Details { title: "Mine", briefing: "" })
    expect ana.send(creating) fails e and e.kind is :forbidden
  })
}
