#!/usr/bin/env python3
"""Runs the built server with the longest play, runs of 500 and 499 speeches and the longest attempt."""
import http.cookiejar
import json
import os
import subprocess
import time
import urllib.error
import urllib.request

URL = os.environ["URL"].rstrip("/")
browser = urllib.request.build_opener(
    urllib.request.ProxyHandler({}), urllib.request.HTTPCookieProcessor(http.cookiejar.CookieJar())
)
slowest = {}


def call(export, **arguments):
    headers = {"content-type": "application/json", "origin": URL}
    request = urllib.request.Request(f"{URL}/_calls/{export}", json.dumps(arguments).encode(), headers)
    started = time.monotonic()
    reply = browser.open(request, timeout=30).read()
    slowest[export] = max(slowest.get(export, 0), time.monotonic() - started)
    return json.loads(reply)


def wait_for_server():
    for _ in range(300):
        try:
            return browser.open(f"{URL}/healthz", timeout=5)
        except OSError:
            time.sleep(0.1)
    raise TimeoutError("the server didn't start")


def add_speeches(scene, text, count):
    call("speeches/add", **scene, contents=[{"part": "HAMLET", "text": text}] * count)


def assert_full(scene):
    try:
        add_speeches(scene, "O", 1)
    except urllib.error.HTTPError as refusal:
        assert "1,000,000 characters" in json.load(refusal)["message"]
    else:
        raise AssertionError("the play took more than its limit")


def rehearse():
    call("account/sign_in", email="dee@example.com", password="a-long-password")
    play_id = call("plays/start", title="Hamlet")
    scenes = [
        {"play_id": play_id, "scene_id": call("scenes/add", play_id=play_id, title=f"Scene {number}")}
        for number in range(21)
    ]
    for scene in scenes[1:]:
        add_speeches(scene, "Words, words, words. " * 8, 60)
    longest = "a b " * 1000
    add_speeches(scenes[0], "a " * 175, 332)
    add_speeches(scenes[0], "&" * 4000, 1)
    add_speeches(scenes[0], longest, 167)  # That makes just 1,000,000 characters.
    assert_full(scenes[1])

    player_id = call("company/cast_list", play_id=play_id)["players"][0]["id"]
    call("company/set_cast", play_id=play_id, part="HAMLET", player_id=player_id, is_cast=True)
    speeches = call("scenes/text", **scenes[0])["speeches"]
    place = {**scenes[0], "speech_id": speeches[-1]["id"]}
    call("rehearsal/choose_prompt", place=place, revision=1, prompt="off_book")
    seen = call("rehearsal/card", place=place)["conditions"]
    assert not call("rehearsal/attempt", place=place, seen=seen, typed="c b b " * 1000)["is_right"]
    assert call("rehearsal/attempt", place=place, seen=seen, typed=longest)["is_right"]

    # No speech or attempt has more words than these.
    wordy = {**scenes[0], "speech_id": speeches[332]["id"]}
    seen = call("rehearsal/card", place=wordy)["conditions"]
    marks = call("rehearsal/attempt", place=wordy, seen=seen, typed="&" * 6000)["marks"]
    assert marks.count({"added": "&"}) == 2000

    call("speeches/cut", **scenes[0], seen=speeches[0])
    assert call("readiness/of_play", play_id=play_id)[0]["speeches"][-1]["status"] == "learned"
    assert call("plays/mine")[0]["speeches"] == {"done": 1, "total": 1699}

    add_speeches(scenes[0], "a " * 175, 1)  # That makes 500 again.
    run(scenes[0], first=0)
    run(scenes[0], first=1)


def run(scene, first):
    """Runs the longest scene from this speech, and calls for the last line alone."""
    speeches = call("scenes/text", **scene)["speeches"][first:]
    began_at = speeches[0]["id"] if first else None
    call("run_through/start", **scene, speech_id=began_at)
    for speech in speeches:
        turn = call("run_through/screen", **scene)["card"]["turn"]
        typed = None if speech is speeches[-1] else speech["content"]["text"]
        call("run_through/answer", **scene, turn=turn, typed=typed)

    result = call("run_through/screen", **scene)["stopped"]["result"]
    assert (result["right"], result["total"], result["missed"]) == (499 - first, 500 - first, [speeches[-1]["id"]])
    assert result.get("began_at") == began_at
    assert call("lines/mine", play_id=scene["play_id"])[0]["result"] == result
    assert call("readiness/of_play", play_id=scene["play_id"])[0]["runners"][0]["result"] == result


settings = {"ADMIN_EMAIL": "dee@example.com", "ADMIN_PASSWORD": "a-long-password"}
server = subprocess.Popen([os.environ["PROGRAM"]], env={**os.environ, **settings})
try:
    wait_for_server()
    rehearse()
finally:
    server.terminate()
    server.wait()

for export, seconds in slowest.items():
    print(f"{export}: {seconds * 1000:.0f} ms")
