#!/usr/bin/env python3
"""Plays the largest game against the built server: twelve players, who all act at once with words
of the greatest length, and four walk-ins. Then it plays the largest match, which is thirteen such
games. The calls, totals, places and recent rules are worked out again here."""
import http.client
import json
import os
import random
import re
import subprocess
import time
from concurrent.futures import ThreadPoolExecutor
from fractions import Fraction
from pathlib import Path

LOG = Path("server.log")
RULE = {"first": "most_vowels", "second": "last_a_to_z"}


def calling_order(word):
    return -sum(letter in "aeiou" for letter in word), word[-1], word


def wait_for_log(pattern):
    for _ in range(600):
        if found := re.search(pattern, LOG.read_text(), re.DOTALL):
            return found
        time.sleep(0.1)
    raise TimeoutError(f"{pattern} never came:\n{LOG.read_text()}")


class Person:
    def __init__(self, name):
        self.name, self.cookie = name, ""
        details = {"name": name, "email": f"{name}@example.com", "password": "a-password"}
        self.call("account/join", **details, code=None)
        mailed = wait_for_log(rf'to "{name}@example\.com".*?mail:   (\S+)\n')
        self.call("account/join", **details, code=mailed[1])

    def call(self, path, **arguments):
        connection = http.client.HTTPConnection("127.0.0.1", int(os.environ["PORT"]), timeout=60)
        headers = {"content-type": "application/json", "cookie": self.cookie}
        connection.request("POST", f"/_calls/{path}", json.dumps(arguments), headers)
        reply = connection.getresponse()
        body = reply.read()
        assert reply.status == 200, (path, reply.status, body)
        if cookies := reply.headers.get_all("set-cookie"):
            self.cookie = "; ".join(cookie.split(";")[0] for cookie in cookies)
        return json.loads(body or "null")


def open_and_start(pool, opening, clerk, players):
    """Returns the game's code, and its players in the order that they joined."""
    code = clerk.call(opening)
    list(pool.map(lambda player: player.call("lobby/join", code=code), players))
    line = clerk.call("games/visit", code=code)["inside"]["players"]
    clerk.call("lobby/start", code=code, seen=[it["id"] for it in line], rule=RULE, walk_ins=4)
    by_name = {player.name: player for player in players}
    return code, [by_name[it["name"]] for it in line]


def play(pool, dice, code, players):
    """Plays a game to its finish, and returns each player's total."""
    for number in range(1, 7):
        def hand_in(player, word):
            player.call("turns/hand_in", code=code, round=number, word=word)

        list(pool.map(hand_in, players, ["".join(dice.choices("aetsy", k=20)) for _ in players]))

    list(pool.map(lambda player: player.call("turns/guess", code=code, rule=RULE), players))
    return check(players[0].call("games/visit", code=code)["inside"])


def play_match(pool, dice, host, friends):
    code, players = open_and_start(pool, "lobby/open_match", host, friends)
    results = [play(pool, dice, code, players)]
    members = [host, *players]
    for clerk in players:
        game_code = clerk.call("match_turns/start", code=code, rule=RULE)
        results.append(play(pool, dice, game_code, [it for it in members if it is not clerk]))

    totals = {it.name: [result.get(it.name) for result in results] for it in members}
    averages = {name: Fraction(sum(filter(None, row)), 12) for name, row in totals.items()}
    rows = host.call("matches/visit", code=code)["table"]
    assert {row["name"]: row["totals"] for row in rows} == totals, rows
    for row in rows:
        average = averages[row["name"]]
        assert Fraction(row["sum"], row["games_played"]) == average, row
        assert row["place"] == 1 + sum(other > average for other in averages.values()), row

    winners = [name for name, average in averages.items() if average == max(averages.values())]
    listed = host.call("my_matches/past")[0]
    assert listed["progress"]["over"][0] == winners, listed

    for member in members:
        recent = member.call("recent_rules/list")
        assert [(it["clerk"], it["is_mine"], it["rule"]) for it in recent] == [
            (clerk.name, clerk is member, RULE) for clerk in members[::-1][:5]
        ], recent


def check(game):
    totals = {player["name"]: 3 for player in game["players"]}
    assert len(totals) == 12 and len(game["rounds"]) == 6, game
    for called in game["rounds"]:
        words = [call["word"] for call in called["calls"]]
        assert len(words) == 16 and words == sorted(words, key=calling_order), words
        for call in called["calls"][7:9]:
            if call.get("name"):
                totals[call["name"]] += 1

    assert {row["name"]: row["total"] for row in game["standings"]} == totals, game
    return totals


with LOG.open("w") as log:
    settings = {**os.environ, "SMTP": "log"}
    server = subprocess.Popen([os.environ["PROGRAM"]], env=settings, stdout=log, stderr=log)
try:
    wait_for_log("ready")
    with ThreadPoolExecutor(12) as threads:
        ann, *others = threads.map(Person, [f"friend{number}" for number in range(13)])
        seeded = random.Random(1)
        play(threads, seeded, *open_and_start(threads, "lobby/open", ann, others))
        play_match(threads, seeded, ann, others)
finally:
    server.terminate()
    server.wait()
