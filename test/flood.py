#!/usr/bin/env python3
# One player sends the built server the longest messages and lessons that it takes, until they're
# refused. Everyone else must still be able to play the drill and read its debrief.
import tempfile
from built_server import PASSWORD, Client, logged, serving, signed_in

LONGEST = "\U0001F30B" * 2_000
TOO_MANY = 40_000  # This many can't be read within a request's limit on memory.


# Returns how many of the calls were accepted.
def flood(client, path, **arguments):
    for accepted in range(TOO_MANY):
        status, result = client.post(path, **arguments)
        if status != 200:
            assert status == 400, f"{path} gave {status}: {result}"
            return accepted
    return TOO_MANY


def play(log):
    admin = signed_in("admin")
    drill = admin.send("drills/create", details={"title": "Night shift", "briefing": ""})

    def seat(name):
        admin.send("people/invite", name=name, email=f"{name}@example.com", role="member")
        code = logged(log, rf"{name}@example\.com.*?/reset#(\w+)")[1]
        Client().send("reset/set_password", code=code, password=PASSWORD)
        person = next(it["id"] for it in admin.send("people/list") if it["name"] == name)
        admin.send("players/add", drill_id=drill, person_id=person, post="Analyst")
        return signed_in(name), person

    (ana, ana_id), (bo, bo_id), (cy, cy_id) = seat("ana"), seat("bo"), seat("cy")
    needs = [dict(id=0, person=cy_id, minutes=5)]
    plan = dict(headline="Down", detail="", first_recipient=ana_id, needs=needs)
    admin.send("facts/add", drill_id=drill, plan=plan)
    admin.send("drills/start", id=drill)
    admin.send("facts/release", drill_id=drill, seen={"number": 1, "plan": plan})

    messages = flood(ana, "room/send", drill_id=drill, recipient=bo_id, text=LONGEST, facts=[1])
    assert messages == 2_000
    assert cy.send("room/get", drill_id=drill)["messages"] == []
    assert len(bo.send("room/get", drill_id=drill)["messages"]) == messages
    bo.send("room/send", drill_id=drill, recipient=cy_id, text="", facts=[1])
    assert len(admin.send("facts/progress", drill_id=drill)[0]["deliveries"][0]["route"]) == 2

    admin.send("drills/end", id=drill)
    assert len(cy.send("debrief/get", drill_id=drill)["messages"]) == messages + 1
    lessons = flood(ana, "lessons/add", drill_id=drill, text=LONGEST)
    assert lessons == 100
    cy.send("lessons/add", drill_id=drill, text="Write less.")
    assert len(cy.send("lessons/list", drill_id=drill)) == lessons + 1


with tempfile.TemporaryDirectory() as folder, serving(folder) as log:
    play(log)
