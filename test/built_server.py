"""What the scripts share: the built server, and the people who call it."""
import http.cookiejar
import json
import os
import re
import subprocess
import time
import urllib.request

URL = os.environ["URL"]


def eventually(attempt):
    for _ in range(300):
        try:
            if result := attempt():
                return result
        except OSError:
            pass
        time.sleep(0.1)
    raise TimeoutError("gave up after 30 seconds")


class Server:
    """Runs for as long as its `with` block. It starts with no data, and prints its mail to server.log."""

    def __enter__(self):
        self.start()
        return self

    def __exit__(self, *_):
        self.kill()

    def start(self):
        with open("server.log", "a") as log:
            settings = {**os.environ, "SMTP": "log"}
            self.process = subprocess.Popen([os.environ["PROGRAM"]], env=settings, stdout=log, stderr=log)
        try:
            eventually(lambda: urllib.request.urlopen(f"{URL}/healthz"))
        except BaseException:
            self.kill()
            raise

    def kill(self):
        self.process.kill()
        self.process.wait()

    def restart(self):
        self.kill()
        self.start()


def mailed_code(address):
    with open("server.log") as log:
        found = re.search(re.escape(address) + r".*\n.*mail: +(\S+)\n", log.read())
    return found and found[1]


class Person:
    def __init__(self, name):
        self.cookies = http.cookiejar.CookieJar()
        self.browser = urllib.request.build_opener(urllib.request.HTTPCookieProcessor(self.cookies))
        details = {"name": name, "email": f"{name}@example.com", "password": "a-long-password"}
        self.call("account/join", **details)
        self.call("account/join", code=eventually(lambda: mailed_code(details["email"])), **details)

    def call(self, export, **arguments):
        headers = {"Content-Type": "application/json", "Origin": URL}
        request = urllib.request.Request(f"{URL}/_calls/{export}", json.dumps(arguments).encode(), headers)
        return json.loads(self.browser.open(request).read() or "null")

    def stage(self, cave):
        return self.call("caves/one", id=cave)["stage"]


def in_turn_order(people, cave):
    return sorted(people, key=lambda person: person.call("caves/one", id=cave)["my_seat"])


def setup(length, format="one_game", pace="daily"):
    return {"name": "Friday", "length": length, "pace": pace, "format": format}


def start_game(people, chosen):
    """Returns the id of a cave that the first of these people has opened and started."""
    host = people[0]
    cave = host.call("lobby/open", setup=chosen)
    for guest in people[1:]:
        guest.call("lobby/join", code=host.stage(cave)["waiting"])
    seats = host.call("caves/one", id=cave)["seats"]
    host.call("dealing/start", id=cave, players=[seat["player"] for seat in seats])
    return cave
