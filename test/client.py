"""Starts the built server and calls it, for the scripts beside this file."""
import json, os, subprocess, tarfile, time, urllib.error, urllib.parse, urllib.request

MAX_THINGS, MAX_CHANGES, MAX_ON_LANE, MAX_AT_JUNCTION = 200_000, 1_000, 1_000, 200
LONG_BAR = "the bar ".ljust(120, "ã")
slowest = {}


class Server:
    """Runs the built server for a `with` block, and then prints the slowest call of each kind."""

    def __init__(self, password="sofia password"):
        self.password = password

    def __enter__(self):
        self._start("data")
        return self

    def __exit__(self, *_):
        self.process.kill()
        for label, seconds in slowest.items():
            print(f"{label}: {seconds:.3f}s")

    def crash_and_restart(self):
        self.process.kill()
        self.process.wait()
        self._start(self.data)

    def start_afresh(self, data):
        """Stops the server cleanly, and starts it on an empty folder of that name."""
        self.process.terminate()
        assert self.process.wait(30) == 0
        self._start(data)

    def _start(self, data):
        self.data = data
        settings = {"DATA": data, "SUPERVISOR_NAME": "sofia", "SUPERVISOR_PASSWORD": self.password}
        self.process = subprocess.Popen(
            [os.environ["PROGRAM"]], env={**os.environ, **settings}, stdout=subprocess.DEVNULL)
        for _ in range(600):
            try:
                urllib.request.urlopen(os.environ["URL"] + "/healthz").close()
                return
            except OSError:
                time.sleep(0.1)
        self.process.kill()
        raise SystemExit("the server didn't start")


def unpack(name):
    """Puts an older build's data where the server will find it."""
    with tarfile.open(os.path.join(os.path.dirname(__file__), name)) as saved:
        saved.extractall()


def call(label, token, path, body=None, status=200, method=None, **query):
    headers = {"content-type": "application/json"}
    if token:
        headers["authorization"] = "Bearer " + token
    url = os.environ["URL"] + path + ("?" + urllib.parse.urlencode(query) if query else "")
    data = None if body is None else json.dumps(body, ensure_ascii=False).encode()
    began = time.monotonic()
    try:
        reply = urllib.request.urlopen(urllib.request.Request(url, data, headers, method=method))
    except urllib.error.HTTPError as refusal:
        reply = refusal
    text = reply.read()
    slowest[label] = max(slowest.get(label, 0), time.monotonic() - began)
    assert reply.status == status, (label, reply.status, text[:300])
    return json.loads(text)


def log_in(name):
    return call("log in", None, "/login", {"name": name, "password": name + " password"})["token"]


class Carrier:
    def __init__(self, token):
        self.token, self.version, self.syncs, self.last_id = token, 0, 0, 0

    def sync(self, label, changes, status=201):
        self.syncs += 1
        upload = {"id": str(self.syncs), "map_version": self.version, "changes": changes}
        receipt = call(label, self.token, "/syncs", upload, status)
        if status == 201:
            self.version = receipt["version"]
            self.last_id = max(self.last_id, *receipt["ids"])
        return receipt

    def new_lanes(self, names):
        """Adds a lane of each name from "hub" up to "top", and returns their ids."""
        return self.sync("mapping", [lane(name, "hub", "top") for name in names])["ids"]

    def walk(self, lane_id):
        """Returns the ids of what's on a lane, from the bottom up."""
        reply = call("a lane", self.token, f"/lanes/{lane_id}")
        return [thing["id"] for thing in reply["lane"]["walk"]]

    def merge_door(self, label, door, older):
        """Returns whether the order is in doubt."""
        reply = call(label, self.token, f"/duplicates/{door}", {"verdict": "same", "door": older})
        assert reply["id"] == older
        return reply["is_order_in_doubt"]

    def merge_twin(self, label, twin, older):
        reply = call(label, self.token, f"/twins/{twin}", {"verdict": "same", "as": older})
        assert reply["id"] == older
        self.version = reply["map_version"]

    def remove(self, label, door):
        reply = call(label, self.token, f"/doors/{door}/remove", method="POST")
        assert reply["id"] == door
        self.version = reply["map_version"]


def junction(name):
    return {"type": "add_junction", "name": name, "is_entrance": True}


def lane(name, bottom, top):
    return {"type": "add_lane", "name": name, "kind": "lane", "bottom": bottom, "top": top}


def doors(count, lane_name):
    """A row of doors up from the hub, each counted from the bottom of the lane."""
    start = f"above hub, {lane_name}"
    places = [f"just past the {ordinal(n)} door on the left {start}" for n in range(1, count)]
    return [{"type": "add_door", "side": "left", "at": at} for at in ["just " + start] + places]


def ordinal(n):
    return f"{n}{'th' if n % 100 // 10 == 1 else {1: 'st', 2: 'nd', 3: 'rd'}.get(n % 10, 'th')}"


def add_ana(sofia):
    member = {"name": "ana", "password": "ana password", "role": "carrier"}
    call("add a member", sofia.token, "/members", member, status=201)
    return Carrier(log_in("ana"))
