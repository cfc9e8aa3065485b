"""What the scripts share: starting the built server, and calling it as an analyst or a machine."""
import http.client, json, os, random, statistics, subprocess, time

TOKEN = "a-long-token-for-this-script"


class Server:
    """Runs the built server, with these environment variables, until its `with` block ends."""

    def __init__(self, **settings):
        self.env = dict(os.environ, ANALYST_TOKENS="thandi:" + TOKEN, **settings)

    def __enter__(self):
        self._start()
        return self

    def __exit__(self, *_):
        self._kill()

    def kill_and_restart(self):
        self._kill()
        self._start()

    def expect_clean_stop(self):
        self.process.terminate()
        assert self.process.wait(30) == 0, "the server didn't stop cleanly"

    def _start(self):
        with open("server.log", "a") as log:
            self.process = subprocess.Popen([os.environ["PROGRAM"]], env=self.env, stdout=subprocess.PIPE, stderr=log)
        assert self.process.stdout.readline(), "the server didn't start"

    def _kill(self):
        self.process.kill()
        self.process.wait()


def connect():
    return http.client.HTTPConnection("127.0.0.1", int(os.environ["PORT"]), timeout=60)


def call(method, path, body=None, token=TOKEN, refused_with=None, idempotency_key=None):
    connection = connect()
    headers = {"authorization": "Bearer " + token, "content-type": "application/json"}
    if idempotency_key:
        headers["idempotency-key"] = idempotency_key
    connection.request(method, path, None if body is None else json.dumps(body), headers)
    response = connection.getresponse()
    text = response.read()
    connection.close()
    as_expected = response.status == refused_with if refused_with else response.status < 300
    assert as_expected, (method, path, response.status, text)
    return json.loads(text) if text else None


def status_for_length(path, token, length):
    """Sends only the headers of a POST, since the server needn't read a body that it refuses."""
    connection = connect()
    headers = {"authorization": "Bearer " + token, "content-type": "application/json", "content-length": length}
    connection.request("POST", path, None, headers)
    status = connection.getresponse().status
    connection.close()
    return status


def all_items(path):
    items, cursor = [], ""
    while cursor is not None:
        page = call("GET", f"{path}?limit=1000&from={cursor}")
        items += page["items"]
        cursor = page["next"]
    return items


def new_study(**plan):
    return "/studies/" + call("POST", "/studies", dict(name="clinic visits", **plan))["id"]


def add_candidates(study, count):
    """Adds them in the largest batches that a request may have."""
    for done in range(0, count, 10_000):
        call("POST", study + "/candidates", {"settings": [0] * min(count - done, 10_000)})


def enroll(study):
    return call("POST", study + "/machines", {"name": "rig"})["key"]


def work(study, seed, crash_rate=0.05):
    key, rng = enroll(study), random.Random(seed)
    while True:
        run = call("POST", "/runs", token=key)
        if run.get("study_status") == "finished":
            return
        if "id" not in run:
            time.sleep(0.01)
        elif rng.random() < crash_rate:
            call("POST", f"/runs/{run['id']}/crash", {"effort_used": rng.randint(0, run["effort"])}, key)
        else:
            error = run["settings"]["quality"] + rng.random() / run["total_effort"]
            call("POST", f"/runs/{run['id']}/result", {"error": error, "state": "weights"}, key)


def median_claim_seconds(key):
    seconds = []
    for _ in range(101):
        began = time.monotonic()
        assert "id" in call("POST", "/runs", token=key)
        seconds.append(time.monotonic() - began)
    return statistics.median(seconds)


def expect_quick_claims(key, usual_seconds, slack_seconds=0.01):
    """A claim takes about a millisecond, and one that walked a large table would take tens of times as long.
    The scripts run side by side, so the factor and the slack leave room for a machine that has become busy."""
    seconds = median_claim_seconds(key)
    assert seconds < 5 * usual_seconds + slack_seconds, (seconds, usual_seconds)
