#!/usr/bin/env python3
# One player sends the built server the longest messages and lessons that it takes, until they're
# refused. Everyone else must still be able to play the drill and read its debrief.
import http.client, json, os, re, subprocess, tempfile, time, uuid

PORT = int(os.environ["PORT"])
PASSWORD = "a-long-password"
LONGEST = "\U0001F30B" * 2_000
TOO_MANY = 40_000  # This many can't be read within a request's limit on memory.


class Client:
    def __init__(self):
        self.connection = http.client.HTTPConnection("127.0.0.1", PORT, timeout=30)
        self.cookie = ""

    def post(self, path, **arguments):
        headers = {
            "content-type": "application/json",
            "idempotency-key": str(uuid.uuid4()),
            "cookie": self.cookie,
        }
        body = json.dumps(arguments, ensure_ascii=False).encode()
        self.connection.request("POST", f"/_calls/{path}", body, headers)
        reply = self.connection.getresponse()
        if cookies := reply.headers.get_all("set-cookie"):
            self.cookie = "; ".join(cookie.split(";")[0] for cookie in cookies)
        return reply.status, json.loads(reply.read())

    def send(self, path, **arguments):
        status, result = self.post(path, **arguments)
        assert status == 200, f"{path} gave {status}: {result}"
        return result

    # Returns how many of the calls were accepted.
    def flood(self, path, **arguments):
        for accepted in range(TOO_MANY):
            status, result = self.post(path, **arguments)
            if status != 200:
                assert status == 400, f"{path} gave {status}: {result}"
                return accepted
        return TOO_MANY


def logged(log, pattern):
    for _ in range(600):
        with open(log) as printed:
            if found := re.search(pattern, printed.read(), re.S):
                return found
        time.sleep(0.05)
    raise TimeoutError(f"the server didn't log {pattern}")


def signed_in(name):
    client = Client()
    client.send("account/sign_in", email=f"{name}@example.com", password=PASSWORD)
    return client


def play(log):
    admin = signed_in("admin")
    drill = admin.send("drills/create", details={"title": "Night shift", "briefing": ""})

    def seat(name):
        admin.send("people/invite", name=name, email=f"{name}@example.com", role="member")
        code = logged(log, rf"{name}@example\.com.*?/reset#(\w+)")[1]
        Client().send("reset/set_password", code=code, password=PASSWORD)
        person = next(it["id"] for it in admin.send("people/list") if it["name"] == name)
        admin.send("players/add", drill_id=drill, person_id=person, post="Analyst")
        return signed_in(name), person

    (ana, ana_id), (bo, bo_id), (cy, cy_id) = seat("ana"), seat("bo"), seat("cy")
    needs = [dict(id=0, person=cy_id, minutes=5)]
    plan = dict(headline="Down", detail="", first_recipient=ana_id, needs=needs)
    admin.send("facts/add", drill_id=drill, plan=plan)
    admin.send("drills/start", id=drill)
    admin.send("facts/release", drill_id=drill, seen={"number": 1, "plan": plan})

    messages = ana.flood("room/send", drill_id=drill, recipient=bo_id, text=LONGEST, facts=[1])
    assert messages == 2_000
    assert cy.send("room/get", drill_id=drill)["messages"] == []
    assert len(bo.send("room/get", drill_id=drill)["messages"]) == messages
    bo.send("room/send", drill_id=drill, recipient=cy_id, text="", facts=[1])
    assert len(admin.send("facts/progress", drill_id=drill)[0]["deliveries"][0]["route"]) == 2

    admin.send("drills/end", id=drill)
    assert len(cy.send("debrief/get", drill_id=drill)["messages"]) == messages + 1
    lessons = ana.flood("lessons/add", drill_id=drill, text=LONGEST)
    assert lessons == 100
    cy.send("lessons/add", drill_id=drill, text="Write less.")
    assert len(cy.send("lessons/list", drill_id=drill)) == lessons + 1


with tempfile.TemporaryDirectory() as folder:
    settings = {
        "DATA": f"{folder}/data",
        "ADMIN_EMAIL": "admin@example.com",
        "ADMIN_PASSWORD": PASSWORD,
        "SMTP": "log",
    }
    with open(f"{folder}/log", "w") as log:
        server = subprocess.Popen(
            [os.environ["PROGRAM"]], env=os.environ | settings, stdout=log, stderr=log
        )
    try:
        logged(log.name, f"ready {PORT}")
        play(log.name)
    finally:
        server.terminate()
        server.wait()
