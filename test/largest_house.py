#!/usr/bin/env python3
"""Runs the built server with the sample, and with the largest house that it allows."""
import json, os, subprocess, time, urllib.error, urllib.request, uuid

url = os.environ["URL"]
browser = urllib.request.build_opener(
    urllib.request.ProxyHandler({}), urllib.request.HTTPCookieProcessor()
)


def call(name, **arguments):
    headers = {"Content-Type": "application/json", "Idempotency-Key": str(uuid.uuid4())}
    request = urllib.request.Request(f"{url}/_calls/{name}", json.dumps(arguments).encode(), headers)
    return json.loads(browser.open(request, timeout=30).read() or "null")


def wait_until_serving():
    for _ in range(300):
        try:
            return browser.open(f"{url}/healthz", timeout=5)
        except OSError:
            time.sleep(0.1)
    raise SystemExit("the server didn't start")


def check_sample():
    sample = call("sample/load")
    scenes = call("sightings/overview", production_id=sample)["scenes"]
    shows = call("shows/list", production_id=sample)

    # The first scene's lighting never changes, so every form counts for it.
    counted = sum(seat["tally"]["returned"] for seat in scenes[0]["seats"])
    assert counted == sum(show["forms"] for show in shows) > 0

    # The second scene has had three lightings, and the middle one's forms are on neither side.
    fish = call("sightings/of_scene", production_id=sample, scene_id=2, lighting="", compare_with="original")
    assert [sum(seat[side]["returned"] for seat in fish["seats"]) for side in ("before", "tally")] == [284, 117]
    assert fish["verdict"] == {"seen_less": {"after": {"returned": 117, "spotted": 3}, "expected": 30}}

    # Last night's sheet is gone, and a code from README.md still adds a form to that show.
    try:
        call("shows/slips", show_id=shows[2]["booking"]["id"])
        raise SystemExit("an ended show's sheet was given")
    except urllib.error.HTTPError as refusal:
        assert refusal.code == 403
    call("questionnaire/send", code="SAMPLE-0001", sightings=[])
    assert call("shows/list", production_id=sample)[2]["forms"] == shows[2]["forms"] + 1


def check_longest_name():
    [me] = call("people/list")
    call("people/rename", id=me["id"], change={"was": me["name"], "now": "🎭" * 100})
    assert call("account/me")["name"] == "🎭" * 100


def check_largest_house():
    production = call("productions/add", details={"title": "Everything", "minutes": 600})
    was = call("productions/seating_of", id=production)
    largest = {"rows": [40] * 26, "has_aisle": True}
    call("productions/change_seating", id=production, change={"was": was, "now": largest})
    for number in range(30):
        wording = {"title": f"Scene {number}", "reminder": "ř" * 160}
        call("scenes/add", production_id=production, wording=wording)

    codes = set()
    for day in range(1, 29):
        show = call("shows/schedule", production_id=production, date=f"2199-02-{day:02}", clock="10:00")
        codes.update(slip["code"] for slip in call("shows/slips", show_id=show)["slips"])

    assert len(codes) == 28 * 26 * 40
    scenes = call("sightings/overview", production_id=production)["scenes"]
    assert [len(scene["seats"]) for scene in scenes] == [26 * 40] * 30
    last = call("sightings/of_scene", production_id=production, scene_id=30, lighting="", compare_with="ř" * 10_000)
    assert len(last["seats"]) == 26 * 40 and last.get("earlier") is None


account = {"email": "manager@example.com", "password": "a-password"}
settings = {"ADMIN_EMAIL": account["email"], "ADMIN_PASSWORD": account["password"]}
server = subprocess.Popen([os.environ["PROGRAM"]], env={**os.environ, **settings})
try:
    wait_until_serving()
    call("account/sign_in", **account)
    check_sample()
    check_longest_name()
    check_largest_house()
finally:
    server.terminate()
    server.wait()
