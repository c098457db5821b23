import test_tabs { becomes_true, css, role }
import server/scenarios
import ./account { joined }
import ./main { play }
import ./team { under_way }

with scenarios

test "everyone in a drill shares its lessons, and can remove only their own" with test_tabs {
  play(() => {
    team = under_way()
    team.end()
    address = "/drills/{team.drill}?part=lessons"
    (ana, cora) = (team.ana.client.open_tab(address), team.cora.client.open_tab(address))
    ana.type("What should change?", "Tell the press officer first.")
    ana.click("Add lesson")
    cora.type("What should change?", "Post a contact list.")
    cora.click("Add lesson")
    both: List<Text> = ["Tell the press officer first. Ana", "Post a contact list. Cora"]
    expect becomes_true(2s, () => ana.texts(css(".lesson > div")) == both)

    anas = team.cora.client.send(Server.lessons.list(team.drill))[0].id
    expect team.cora.client.send(Server.lessons.remove(team.drill, anas)) fails e
      and e.kind is :forbidden
    ana.click("Remove your lesson")
    ana.click("Remove")
    expect ana.texts(css(".lesson > div")) == ["Post a contact list. Cora"]
  })
}

test "lessons are no way to talk during a drill, and are closed to outsiders" {
  play(() => {
    (team, stranger) = (under_way(), joined("Mal"))
    adding = Server.lessons.add(team.drill, "Cy needs it.")
    expect team.cora.client.send(adding) fails e and e.kind is :forbidden
    team.end()
    expect stranger.send(adding) fails e and e.kind is :not_found
    expect stranger.send(Server.lessons.list(team.drill)) fails e and e.kind is :not_found
  })
}

test "a half-written lesson waits while its writer looks something up" with test_tabs {
  play(() => {
    team = under_way()
    team.end()
    ana = team.ana.client.open_tab("/drills/{team.drill}?part=lessons")
    ana.type("What should change?", "Tell the")
    ana.click(role(:tab, "Messages"))
    if each(false, true) { ana.reload() }
    ana.click(role(:tab, "Lessons"))
    expect becomes_true(2s, () => ana.value("What should change?") == "Tell the")
  })
}

test "someone who has written 100 lessons has to remove one to add another" {
  set_time_limit(2m)
  play(() => {
    team = under_way()
    team.end()
    (ana, listing) = (team.ana.client, Server.lessons.list(team.drill))
    for i in 1..=100 { ana.send(Server.lessons.add(team.drill, "Lesson {i}")) }
    expect ana.send(Server.lessons.add(team.drill, "More")) fails e
      and e.message == "You've written 100 lessons here. Remove one to add another."

    ana.send(Server.lessons.remove(team.drill, ana.send(listing)[0].id))
    ana.send(Server.lessons.add(team.drill, "More"))
    seen = team.bo.client.send(listing).map(lesson => lesson.text)
    expect seen.size == 100 and seen.first() == "Lesson 2" and seen.last() == "More"
  })
}
