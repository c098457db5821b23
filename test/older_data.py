#!/usr/bin/env python3
# The last version in which only one person could need a fact saved one_need.tar.xz. It has a drill
# in each phase, all with the same five facts. The answers here are the ones that it gave.
import pathlib, tarfile, tempfile
from built_server import serving, signed_in

# Each fact's headline, detail, first recipient and needs.
PLANS = [
    ("Station down", "Since 03:10.", "Ana", [("Cy", 5)]),
    ("New magnitude", "", "Bo", [("Ana", 0.1)]),
    ("Sirens failed", "", "Cy", [("Dee", 0.1)]),
    ("False rumor", "", "Dee", [("Bo", 1_440)]),
    ("Clock drift", "", "Ana", [("Bo", 2.5)]),
]

# In the drill that ended: each need's delay and route, the holders, and when each person first
# heard the fact and passed it along.
TRACES = [
    ([(4, ["Bo", "Cy"])], ["Dee"], [("Ana", 0, 2), ("Bo", 2, 4), ("Cy", 4, 4), ("Dee", 4, None)]),
    ([(8, ["Cy", "Ana"])], [], [("Bo", 0, 4), ("Cy", 4, 8), ("Ana", 8, None)]),
    ([(None, [])], ["Bo"], [("Cy", 0, 4), ("Bo", 4, None)]),
    ([(None, [])], ["Dee"], [("Dee", 0, None)]),
]


class Controller:
    def __init__(self):
        self.send = signed_in("admin").send
        self.drills = {it["title"]: it["id"] for it in self.send("drills/list")}
        self.ids = {it["name"]: it["id"] for it in self.send("people/list")}
        self.names = {person: name for name, person in self.ids.items()}

    def plans(self, facts):
        return [
            (
                plan["headline"],
                plan["detail"],
                self.names[plan["first_recipient"]],
                [(self.names[need["person"]], need["minutes"]) for need in plan["needs"]],
            )
            for plan in (fact["plan"] for fact in facts)
        ]

    def summary(self, trace):
        names = self.names
        return (
            [
                (it.get("delay"), [names[leg["recipient"]] for leg in it["route"]])
                for it in trace["deliveries"]
            ],
            [names[person] for person in trace["holders"]],
            [(names[it["person"]], it["received"], it.get("passed")) for it in trace["stops"]],
        )


def check_other_drills(admin):
    assert admin.plans(admin.send("facts/list", drill_id=admin.drills["Prepared"])) == PLANS
    debrief = signed_in("dee").send("debrief/get", drill_id=admin.drills["Ended"])
    assert admin.plans(debrief["traces"]) == PLANS[:4]
    assert [admin.summary(trace) for trace in debrief["traces"]] == TRACES
    assert debrief["unreleased"] == [{"number": 5, "headline": "Clock drift"}]


def add_a_need_and_release(admin):
    drill = admin.drills["Running"]
    waiting = admin.send("facts/list", drill_id=drill)
    assert admin.plans(admin.send("facts/progress", drill_id=drill) + waiting) == PLANS
    was = waiting[-1]["plan"]
    now = was | {"needs": was["needs"] + [dict(id=1, person=admin.ids["Dee"], minutes=1)]}
    admin.send("facts/update", drill_id=drill, number=5, change={"was": was, "now": now})
    admin.send("facts/release", drill_id=drill, seen={"number": 5, "plan": now})


with tempfile.TemporaryDirectory() as folder:
    with tarfile.open(pathlib.Path(__file__).with_name("one_need.tar.xz")) as saved:
        saved.extractall(f"{folder}/data")

    with serving(folder):
        admin = Controller()
        check_other_drills(admin)
        add_a_need_and_release(admin)

    # This start reads rows of both versions.
    with serving(folder):
        admin = Controller()
        check_other_drills(admin)
        released = admin.plans(admin.send("facts/progress", drill_id=admin.drills["Running"]))
        assert PLANS[0] in released
        assert ("Clock drift", "", "Ana", [("Bo", 2.5), ("Dee", 1)]) in released
