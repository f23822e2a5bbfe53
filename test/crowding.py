#!/usr/bin/env python3
# Ann has a full register of the largest plans, and the lead then overlaps them with as many plans
# as the server will take. Every screen waits for the list of overlaps, so Ann is locked out of the
# app if that gets too large to send.
import http.client
import json
import os
import re
import subprocess
import time

PASSWORD = "a-long-password"
FULL_REGISTER = 50


class Client:
    def __init__(self):
        self.connection = http.client.HTTPConnection("127.0.0.1", int(os.environ["PORT"]), timeout=60)
        self.cookie = ""

    def post(self, export, **arguments):
        """Returns the reply's status and its JSON."""
        headers = {"content-type": "application/json", "origin": os.environ["URL"], "cookie": self.cookie}
        self.connection.request("POST", f"/_calls/{export}", json.dumps(arguments), headers)
        reply = self.connection.getresponse()
        self.cookie = reply.getheader("set-cookie", self.cookie).split(";")[0]
        return reply.status, json.loads(reply.read())

    def send(self, export, **arguments):
        status, result = self.post(export, **arguments)
        assert status == 200, (export, status, result)
        return result


def signed_in(name):
    client = Client()
    client.send("account/sign_in", email=f"{name}@example.com", password=PASSWORD)
    return client


def mailed_code():
    for _ in range(600):
        with open("log") as log:
            if link := re.search(r"/reset#([\w.-]+)", log.read()):
                return link[1]
        time.sleep(0.05)
    raise AssertionError("no invitation was mailed")


def crowd():
    lead = signed_in("lead")
    lead.send("lists/add_suggestions")
    lead.send("people/invite", name="Ann", email="ann@example.com", role="researcher")
    Client().send("reset/set_password", code=mailed_code(), password=PASSWORD)
    ann = signed_in("ann")

    team = ann.send("lists/all")
    # An overlap leaves out what's inside a shared region, so its list is longest without the holders.
    holders = {region["details"].get("inside") for region in team["regions"]}
    innermost = [region for region in team["regions"] if region["id"] not in holders]
    largest = {
        "title": "🧊" * 200,
        "summary": "🧊" * 2000,
        "subject": team["subjects"][0]["id"],
        "regions": [region["id"] for region in innermost],
        "months": team["data_months"],
    }
    plan_ids = [ann.send("plans/register", outline=largest) for _ in range(FULL_REGISTER)]

    accepted = sum(lead.post("plans/register", outline=largest)[0] == 200 for _ in range(500))
    assert accepted >= FULL_REGISTER, accepted
    assert len(ann.send("overlaps/mine")) == FULL_REGISTER * accepted

    # The question lists every overlap of a plan that would leave its subject.
    leaving = {"was": largest, "now": {**largest, "subject": team["subjects"][1]["id"]}}
    status, refusal = ann.post("plans/revise_if_safe", id=plan_ids[0], change=leaving)
    assert (status, refusal["code"]) == (400, "at_risk"), (status, refusal)
    assert len(ann.send("plans/at_risk", id=plan_ids[0], change=leaving)) == accepted

    # With a month less, each overlap also has all of its regions as shared so far.
    shorter = {**largest, "months": {**largest["months"], "last": largest["months"]["last"] - 1}}
    for plan_id in plan_ids:
        ann.send("plans/revise_if_safe", id=plan_id, change={"was": largest, "now": shorter})
    so_far = [shown["shared_so_far"]["months"] for shown in ann.send("overlaps/mine")]
    assert so_far == [largest["months"]] * (FULL_REGISTER * accepted)

    # One move then rewrites every overlap.
    moved, holder = innermost[:2]
    change = {"was": moved["details"], "now": {**moved["details"], "inside": holder["id"]}}
    lead.send("lists/update", id=moved["id"], change=change)
    counts = [len(shown["shared"]["regions"]) for shown in ann.send("overlaps/mine")]
    assert counts == [len(innermost) - 1] * (FULL_REGISTER * accepted)


settings = {"DATA": "data", "ADMIN_EMAIL": "lead@example.com", "ADMIN_PASSWORD": PASSWORD, "SMTP": "log"}
with open("log", "w") as log:
    server = subprocess.Popen(
        [os.environ["PROGRAM"]], env={**os.environ, **settings}, stdout=subprocess.PIPE, stderr=log, text=True
    )
try:
    assert server.stdout.readline().startswith("ready"), "the server didn't start"
    crowd()
finally:
    server.kill()
