#!/usr/bin/env python3
"""Takes the largest budget through the built server, with many members voting at once, and compares
the result with one that's worked out here."""
import http.cookiejar
import json
import os
import random
import re
import subprocess
import time
import urllib.request
from collections import Counter, defaultdict
from concurrent.futures import ThreadPoolExecutor
from decimal import Decimal

LINES, MEMBERS, AMENDMENTS, MARKS = 500, 20, 200, 20
URL, PASSWORD = os.environ["URL"], "a-password"
chance = random.Random(1)


class Person:
    def __init__(self):
        cookies = urllib.request.HTTPCookieProcessor(http.cookiejar.CookieJar())
        self.browser = urllib.request.build_opener(cookies, urllib.request.ProxyHandler({}))

    def call(self, export, /, **arguments):
        headers = {"content-type": "application/json", "origin": URL}
        request = urllib.request.Request(f"{URL}/_calls/{export}", json.dumps(arguments).encode(), headers)
        with self.browser.open(request, timeout=60) as reply:
            return json.load(reply, parse_float=Decimal)

    def sign_in(self, email):
        self.call("account/sign_in", email=email, password=PASSWORD)
        return self


def wait_for_log(pattern, count=1):
    for _ in range(600):
        with open("server.log") as log:
            found = re.findall(pattern, log.read())
        if len(found) >= count:
            return found
        time.sleep(0.1)
    raise SystemExit(f"the server never logged {pattern}")


def invite_members(treasurer):
    emails = [f"member{i}@example.com" for i in range(MEMBERS)]
    for email in emails:
        treasurer.call("people/invite", name=email, email=email, role="member")
    for code in wait_for_log(r"/reset#([\w-]+)", MEMBERS):
        Person().call("reset/set_password", code=code, password=PASSWORD)
    return [Person().sign_in(email) for email in emails]


def publish_draft(treasurer):
    """Each line has $100, of which $40 is restricted."""
    budget_id = treasurer.call("budgets/start", title="Large")
    gift = {"amount": 40, "purpose": "A gift"}
    lines = [{"name": f"Line {i}", "note": "", "amount": 100, "restriction": gift} for i in range(LINES)]
    treasurer.call("lines/add_all", budget_id=budget_id, many=lines)
    treasurer.call("budgets/publish", id=budget_id)
    return budget_id, [line["id"] for line in treasurer.call("lines/list", budget_id=budget_id)]


def propose(members, budget_id, line_ids):
    """The amendments crowd onto a few lines, so that many compete. One in four marks as many as it
    can. Returns them by number, and each one's alternatives."""
    moves, alternatives = {}, defaultdict(set)
    for i, cents in enumerate(chance.sample(range(1, 6001), AMENDMENTS)):
        from_id, to_id = chance.sample(line_ids[:12], 2)
        related = [n for n, move in moves.items() if move[0] == from_id or move[1] == to_id]
        marks = chance.sample(related, min(len(related), MARKS)) if i % 4 == 0 else []
        proposal = {"from_id": from_id, "to_id": to_id, "sum": cents / 100, "reason": "Why not?", "marks": marks}
        number = members[i % MEMBERS].call("amendments/propose", budget_id=budget_id, proposal=proposal)
        moves[number] = (from_id, to_id, cents)
        for mark in marks:
            alternatives[number].add(mark)
            alternatives[mark].add(number)
    return moves, alternatives


def vote(members, budget_id, moves):
    """Returns how many said yes to each amendment."""
    ballots = [[{"number": n, "is_yes": chance.random() < 0.6} for n in moves] for _ in members]

    def cast(member, answers):
        member.call("ballots/cast", budget_id=budget_id, previous=[], answers=answers)

    with ThreadPoolExecutor(MEMBERS) as pool:
        list(pool.map(cast, members, ballots))
    return Counter({n: sum(ballot[n - 1]["is_yes"] for ballot in ballots) for n in moves})


def remind(treasurer, budget_id):
    """The treasurer votes last, so she's the only one who is mailed, though all are counted."""
    ids = [voter["id"] for voter in treasurer.call("reminders/list", budget_id=budget_id)]

    def send(_):
        return treasurer.call("reminders/send", budget_id=budget_id, member_ids=ids * 10)

    with ThreadPoolExecutor(4) as pool:
        assert sorted(pool.map(send, range(4))) == [0, 0, 0, MEMBERS + 1]
    wait_for_log("Please remember to vote on Large")


def work_out(line_ids, moves, alternatives, support):
    """Returns each line's cents, and the amendments that pass but are left out, each with the
    alternatives that were applied before it."""
    cents, applied, left_out = dict.fromkeys(line_ids, 100_00), [], []
    for number in sorted(moves, key=lambda n: -support[n]):
        from_id, to_id, moved = moves[number]
        if support[number] * 2 <= MEMBERS + 1:  # The treasurer votes too.
            continue
        winners = [n for n in applied if n in alternatives[number]]
        if winners or cents[from_id] - moved < 40_00:
            left_out.append((number, winners))
        else:
            applied.append(number)
            cents[from_id] -= moved
            cents[to_id] += moved
    return cents, left_out


def winners_named(fate):
    reason = json.dumps(fate)
    return [] if " short." in reason else [int(n) for n in re.findall(r"Amendment (\d+)", reason)]


def run():
    wait_for_log(r"ready \d+")
    treasurer = Person().sign_in("admin@example.com")
    members = invite_members(treasurer)
    budget_id, line_ids = publish_draft(treasurer)
    moves, alternatives = propose(members, budget_id, line_ids)
    listed = members[0].call("amendments/list", budget_id=budget_id)
    assert [it["alternatives"] for it in listed] == [sorted(alternatives[n]) for n in moves]
    assert max(len(it["proposal"]["marks"]) for it in listed) == MARKS

    deadline = time.strftime("%Y-%m-%dT%H:%M:%SZ", time.gmtime(time.time() + 3 * 86_400))
    seen = json.loads(json.dumps(treasurer.call("budgets/overview", id=budget_id), default=float))
    treasurer.call("voting/open", seen=seen, closes_at=deadline, quorum=MEMBERS)
    support = vote(members, budget_id, moves)
    remind(treasurer, budget_id)
    support.update(vote([treasurer], budget_id, moves))
    treasurer.call("closing/close_early", id=budget_id)

    cents, left_out = work_out(line_ids, moves, alternatives, support)
    adopted = members[0].call("results/adopted", budget_id=budget_id)
    decisions = members[0].call("results/decisions", budget_id=budget_id)
    assert {line["id"]: line["adopted"] * 100 for line in adopted} == cents
    assert [(it["number"], winners_named(it["fate"])) for it in decisions if "left_out" in it["fate"]] == left_out
    assert {bool(winners) for _, winners in left_out} == {True, False}  # It has both grounds.
    assert len(wait_for_log("Please remember to vote")) == 1


settings = {"DATA": "data", "SMTP": "log", "ADMIN_EMAIL": "admin@example.com", "ADMIN_PASSWORD": PASSWORD}
with open("server.log", "w") as log:
    server = subprocess.Popen([os.environ["PROGRAM"]], env=os.environ | settings, stdout=log, stderr=log)
    try:
        run()
    finally:
        server.terminate()
        server.wait()
