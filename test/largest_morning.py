#!/usr/bin/env python3
# Fills mornings to their limits through the built server, with twelve posts that each report a
# hundred songs. The results have to come, and find the groups that were planted. Then it does the
# same for a survey of ten crowded mornings.
import http.cookiejar
import json
import math
import os
import re
import subprocess
import tempfile
import time
import urllib.request

URL = os.environ["URL"]
PASSWORD = "a-long-password"
POSTS = [(east, north) for east in (-900, -300, 300, 900) for north in (-600, 0, 600)]
GROUPS = [(-600, 310), (40, -290), (620, 280), (-80, 940), (1150, -330)]


class Person:
    def __init__(self, email):
        self.opener = urllib.request.build_opener(
            urllib.request.ProxyHandler({}),
            urllib.request.HTTPCookieProcessor(http.cookiejar.CookieJar()),
        )
        self.email = email

    def call(self, export, **arguments):
        headers = {"content-type": "application/json", "origin": URL}
        body = json.dumps(arguments).encode()
        request = urllib.request.Request(f"{URL}/_calls/{export}", body, headers)
        with self.opener.open(request, timeout=60) as reply:
            return json.load(reply)

    def sign_in(self):
        self.call("account/sign_in", email=self.email, password=PASSWORD)


def wait_for(find):
    deadline = time.monotonic() + 60
    while not (found := find()):
        assert time.monotonic() < deadline, "the server didn't respond"
        time.sleep(0.05)
    return found


def invite_listeners(leader, read_log):
    listeners = [Person(f"listener{number}@example.com") for number in range(len(POSTS))]
    for number, listener in enumerate(listeners):
        leader.call("people/invite", name=f"Listener {number}", email=listener.email, role="listener")
        code = wait_for(lambda: re.findall(r"/reset#([\w-]+)", read_log())[number:])[0]
        listener.call("reset/set_password", code=code, password=PASSWORD)
        listener.sign_in()
    return listeners


def degrees_toward(point, post):
    return round(math.degrees(math.atan2(point[0] - post[0], point[1] - post[1])))


# Two groups sing together every five minutes. Returns the song's minute and bearing.
def natural_song(song, post):
    return 300 + song // 2 * 5 + song % 2, degrees_toward(GROUPS[song % len(GROUPS)], post)


# Songs come as fast as they may, and all from one place, which makes the most crossings and support.
def crowded_song(song, post):
    return 300 + song // 10 * 5, degrees_toward(GROUPS[1], post) + song % 10 - 5


def place_of(group):
    return group["point"]["east"], group["point"]["north"]


# Returns the id of a new morning, which is full and closed.
def fill_morning(leader, listeners, make_song, day):
    ids = {person["email"]: person["id"] for person in leader.call("people/list")}
    morning_id = leader.call("mornings/plan", details={"date": f"2020-01-{day:02}", "site": "Largest"})
    for number, (listener, post) in enumerate(zip(listeners, POSTS)):
        position = {"east": post[0], "north": post[1]}
        details = {"name": f"Post {number}", "position": position, "listener_id": ids[listener.email]}
        leader.call("posts/add", morning_id=morning_id, details=details)
        post_id = listener.call("mornings/overview", id=morning_id)["my_post"]["id"]
        for song in range(100):
            minute, degrees = make_song(song, post)
            bearing = {"began": f"{minute // 60:02}:{minute % 60:02}:00", "degrees": degrees % 360}
            listener.call("bearings/report", morning_id=morning_id, post_id=post_id, bearing=bearing)
        listener.call("bearings/set_finished", morning_id=morning_id, post_id=post_id, is_finished=True)
    leader.call("mornings/close", id=morning_id, seen_listening=[])
    return morning_id


def run_morning(leader, listeners, make_song):
    morning_id = fill_morning(leader, listeners, make_song, day=1)
    start = time.monotonic()
    results = leader.call("results/of", morning_id=morning_id)
    print(f"{len(results['crossings'])} crossings in {time.monotonic() - start:.2f} s")
    assert len(results["bearings"]) == 1200
    return [place_of(group) for group in results["groups"]]


# The fifty named groups are out of reach, so each likely group is tried against all of them.
def run_survey(leader, listeners):
    morning_ids = [fill_morning(leader, listeners, crowded_song, day) for day in range(1, 11)]
    survey_id = leader.call("surveys/create", details={"name": "Largest", "morning_ids": morning_ids})
    for number in range(50):
        details = {"name": f"Group {number}", "position": {"east": 100 * number - 2500, "north": 3000}}
        leader.call("named_groups/add", survey_id=survey_id, details=details)

    start = time.monotonic()
    groups = leader.call("survey_results/of", survey_id=survey_id)["groups"]
    print(f"the survey in {time.monotonic() - start:.2f} s")
    assert [it["status"] for it in groups] == ["not_heard"] * 50 + ["confirmed"]
    assert groups[50]["song_count"] == 1000
    assert math.dist(place_of(groups[50]), GROUPS[1]) < 30, groups[50]

    start = time.monotonic()
    [listed] = leader.call("known_groups/surveys_with", morning_id=morning_ids[0])
    listed_at = time.monotonic()
    known = leader.call("known_groups/in_survey", survey_id=survey_id, morning_id=morning_ids[0])
    print(f"a morning's surveys in {listed_at - start:.2f} s, and its lines in {time.monotonic() - listed_at:.2f} s")
    assert known["sources"] == listed["sources"]
    assert [(it["name"], it["status"]) for it in known["groups"]] == [("Unnamed 1", "confirmed")]


def run_all(read_log):
    leader = Person("leader@example.com")
    leader.sign_in()
    listeners = invite_listeners(leader, read_log)
    for make_song, planted in [(natural_song, GROUPS), (crowded_song, [GROUPS[1]])]:
        found = run_morning(leader, listeners, make_song)
        assert len(found) == len(planted), found
        assert all(math.dist(*pair) < 30 for pair in zip(found, planted)), found
    run_survey(leader, listeners)


with tempfile.TemporaryDirectory() as folder, open(f"{folder}/log", "w") as log:
    settings = {
        "DATA": f"{folder}/data",
        "ADMIN_EMAIL": "leader@example.com",
        "ADMIN_PASSWORD": PASSWORD,
        "SMTP": "log",
    }

    def read_log():
        with open(log.name) as written:
            return written.read()

    server = subprocess.Popen([os.environ["PROGRAM"]], env=os.environ | settings, stdout=log, stderr=log)
    try:
        wait_for(lambda: "listening" in read_log())
        run_all(read_log)
    finally:
        server.terminate()
        server.wait()
