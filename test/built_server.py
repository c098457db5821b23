# Starts the built server for a script, and calls it as the page would.
import contextlib, http.client, json, os, re, subprocess, time, uuid

PORT = int(os.environ["PORT"])
PASSWORD = "a-long-password"


class Client:
    def __init__(self):
        self.connection = http.client.HTTPConnection("127.0.0.1", PORT, timeout=30)
        self.cookie = ""

    def post(self, path, **arguments):
        headers = {
            "content-type": "application/json",
            "idempotency-key": str(uuid.uuid4()),
            "cookie": self.cookie,
        }
        body = json.dumps(arguments, ensure_ascii=False).encode()
        self.connection.request("POST", f"/_calls/{path}", body, headers)
        reply = self.connection.getresponse()
        if cookies := reply.headers.get_all("set-cookie"):
            self.cookie = "; ".join(cookie.split(";")[0] for cookie in cookies)
        return reply.status, json.loads(reply.read())

    def send(self, path, **arguments):
        status, result = self.post(path, **arguments)
        assert status == 200, f"{path} gave {status}: {result}"
        return result


def logged(log, pattern):
    for _ in range(600):
        with open(log) as printed:
            if found := re.search(pattern, printed.read(), re.S):
                return found
        time.sleep(0.05)
    raise TimeoutError(f"the server didn't log {pattern}")


def signed_in(name):
    client = Client()
    client.send("account/sign_in", email=f"{name}@example.com", password=PASSWORD)
    return client


# Keeps its data in the folder's data/, and gives the path of its log.
@contextlib.contextmanager
def serving(folder):
    settings = {
        "DATA": f"{folder}/data",
        "ADMIN_EMAIL": "admin@example.com",
        "ADMIN_PASSWORD": PASSWORD,
        "SMTP": "log",
    }
    with open(f"{folder}/log", "w") as log:
        server = subprocess.Popen(
            [os.environ["PROGRAM"]], env=os.environ | settings, stdout=log, stderr=log
        )
    try:
        logged(log.name, f"ready {PORT}")
        yield log.name
    finally:
        server.terminate()
        server.wait()
