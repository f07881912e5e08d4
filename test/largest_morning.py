#!/usr/bin/env python3
# Fills a morning to its limits through the built server, with twelve posts that each report the
# same hundred songs. The results have to come promptly, and find the groups that were planted.
import http.cookiejar
import json
import math
import os
import re
import subprocess
import tempfile
import time
import urllib.request

URL = os.environ["URL"]
PASSWORD = "a-long-password"
POSTS = [(east, north) for east in (-900, -300, 300, 900) for north in (-600, 0, 600)]
GROUPS = [(-600, 310), (40, -290), (620, 280), (-80, 940), (1150, -330)]


class Person:
    def __init__(self, email):
        self.opener = urllib.request.build_opener(
            urllib.request.ProxyHandler({}),
            urllib.request.HTTPCookieProcessor(http.cookiejar.CookieJar()),
        )
        self.email = email

    def call(self, export, **arguments):
        headers = {"content-type": "application/json", "origin": URL}
        body = json.dumps(arguments).encode()
        request = urllib.request.Request(f"{URL}/_calls/{export}", body, headers)
        with self.opener.open(request, timeout=60) as reply:
            return json.load(reply)

    def sign_in(self):
        self.call("account/sign_in", email=self.email, password=PASSWORD)


def wait_for(find):
    deadline = time.monotonic() + 60
    while not (found := find()):
        assert time.monotonic() < deadline, "the server didn't respond"
        time.sleep(0.05)
    return found


def invite_listeners(leader, read_log):
    listeners = [Person(f"listener{number}@example.com") for number in range(len(POSTS))]
    for number, listener in enumerate(listeners):
        leader.call("people/invite", name=f"Listener {number}", email=listener.email, role="listener")
        code = wait_for(lambda: re.findall(r"/reset#([\w-]+)", read_log())[number:])[0]
        listener.call("reset/set_password", code=code, password=PASSWORD)
        listener.sign_in()
    return listeners


# Two groups sing together every five minutes, from 05:00.
def report_songs(listener, morning_id, post):
    for song in range(100):
        east, north = GROUPS[song % len(GROUPS)]
        minute = 300 + song // 2 * 5
        degrees = round(math.degrees(math.atan2(east - post[0], north - post[1]))) % 360
        began = f"{minute // 60:02}:{(minute + song % 2) % 60:02}:00"
        listener.call("bearings/report", morning_id=morning_id, bearing={"began": began, "degrees": degrees})


def run_morning(read_log):
    leader = Person("leader@example.com")
    leader.sign_in()
    listeners = invite_listeners(leader, read_log)
    ids = {person["email"]: person["id"] for person in leader.call("people/list")}
    morning_id = leader.call("mornings/plan", details={"date": "2020-01-01", "site": "Largest"})
    for number, (listener, post) in enumerate(zip(listeners, POSTS)):
        position = {"east": post[0], "north": post[1]}
        details = {"name": f"Post {number}", "position": position, "listener_id": ids[listener.email]}
        leader.call("posts/add", morning_id=morning_id, details=details)
        report_songs(listener, morning_id, post)
        listener.call("bearings/set_finished", morning_id=morning_id, is_finished=True)
    leader.call("mornings/close", id=morning_id, seen_listening=[])

    start = time.monotonic()
    results = leader.call("results/of", morning_id=morning_id)
    seconds = time.monotonic() - start
    print(f"{len(results['crossings'])} crossings and {len(results['groups'])} groups in {seconds:.2f} s")
    assert len(results["bearings"]) == 1200 and seconds < 10
    assert len(results["groups"]) == len(GROUPS)
    for found, planted in zip(results["groups"], GROUPS):
        assert math.dist((found["point"]["east"], found["point"]["north"]), planted) < 30, found


with tempfile.TemporaryDirectory() as folder, open(f"{folder}/log", "w") as log:
    settings = {
        "DATA": f"{folder}/data",
        "ADMIN_EMAIL": "leader@example.com",
        "ADMIN_PASSWORD": PASSWORD,
        "SMTP": "log",
    }

    def read_log():
        with open(log.name) as written:
            return written.read()

    server = subprocess.Popen([os.environ["PROGRAM"]], env=os.environ | settings, stdout=log, stderr=log)
    try:
        wait_for(lambda: "listening" in read_log())
        run_morning(read_log)
    finally:
        server.terminate()
        server.wait()
