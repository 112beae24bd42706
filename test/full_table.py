#!/usr/bin/env python3
"""Twelve people play a whole game at once against the built server, which starts with no data."""
import json, os, subprocess, time, urllib.error, urllib.request
from concurrent.futures import ThreadPoolExecutor

URL = os.environ["URL"]


class Player:
    def __init__(self, name):
        self.browser = urllib.request.build_opener(urllib.request.HTTPCookieProcessor())
        self.call("account/join", name=name, password="a-password")

    def call(self, export, **arguments):
        request = urllib.request.Request(
            f"{URL}/_calls/{export}",
            json.dumps(arguments).encode(),
            {"content-type": "application/json"},
        )
        return json.load(self.browser.open(request, timeout=30))

    def call_slowly(self, export, **arguments):
        time.sleep(0.05)  # An account may make 20 calls a second.
        return self.call(export, **arguments)

    def board(self, code):
        return self.call("board/visit", typed_code=code)["inside"]


def wait_for_server():
    for _ in range(300):
        try:
            return urllib.request.urlopen(f"{URL}/healthz", timeout=5)
        except urllib.error.URLError:
            time.sleep(0.1)
    raise SystemExit("the server didn't start")


def play(pool):
    players = [Player(f"Player {seat}") for seat in range(12)]
    code = players[0].call("lobby/host")
    for player in players:
        player.call("lobby/sit_down", typed_code=code)
    ids = [seat["id"] for seat in players[0].board(code)["seats"]]
    players[0].call("deal/start", code=code, players=ids)

    def everyone(move):
        list(pool.map(move, range(12)))

    # Each seat's partner is a mirror image of it, and the mirror turns from stage to stage.
    def invite_partner(seat, stage, turn):
        partner = ids[(2 * turn + 1 - seat) % 12]
        players[seat].call("moves/invite", code=code, stage=stage, player_id=partner)

    for number in range(1, 5):
        stage = {"round": number}
        everyone(lambda seat: invite_partner(seat, stage, number))
        everyone(lambda seat: players[seat].call("pace/set_ready", code=code, stage=stage, is_ready=True))

    for player in players:
        board = player.board(code)
        assert len(board["tests"]) == 24 and not board.get("results")
        assert sum(1 for test in board["tests"] if test.get("color")) == 4

    # Every conversation gets all the tips that it can, and 52 of the longest whispers.
    def confide(seat):
        for other in set(range(12)) - {seat}:
            to = {"code": code, "player_id": ids[other]}
            for number in range(1, 5):
                if other != (2 * number + 1 - seat) % 12:
                    players[seat].call_slowly("tips/give", **to, round=number, color="purple")
            for _ in range(26):
                players[seat].call_slowly("whispers/send", **to, text="🧪" * 280)

    def catches_up(seat):
        player = players[seat]
        assert len(player.call("tips/known", code=code)) == 80
        for unread in player.call("whispers/unread", code=code):
            to = {"code": code, "player_id": unread["player_id"]}
            lines = player.call_slowly("whispers/lines", **to)
            assert sum(1 for line in lines if "whisper" in line["said"]) == 50
            assert unread["count"] == sum(1 for line in lines if not line["is_mine"])
            player.call_slowly("whispers/mark_read", **to, number=lines[-1]["number"])
        assert [unread["count"] for unread in player.call("whispers/unread", code=code)] == [0] * 11
        assert all(note["minutes"] >= 2 for note in player.call("quiet/notes", code=code))

    everyone(confide)
    everyone(catches_up)

    def hears_last_call(seat):
        assert players[seat].board(code)["has_last_call"]
        assert 0 < players[seat].call("pace/countdown", code=code)["seconds"] <= 60

    players[0].call("pace/give_last_call", code=code)
    everyone(hears_last_call)
    everyone(lambda seat: invite_partner(seat, "pairing", 0))
    check_reveal(players[5].board(code))
    assert len(players[5].call("tips/known", code=code)) == 12 * 4 * 10


def check_reveal(board):
    strength = {jar["id"]: jar["strength"] for jar in board["results"]["jars"]}

    def total(pair):
        return strength[pair["first"]["id"]] + strength[pair["second"]["id"]]

    for test in board["tests"]:
        assert test["color"] == ("pink" if total(test) < 0 else "green" if total(test) > 0 else "purple")

    pairs = board["results"]["standings"]
    closest = min(abs(total(pair)) for pair in pairs)
    assert len(pairs) == 6
    assert all((pair["place"] == 1) == (abs(total(pair)) == closest) for pair in pairs)


server = subprocess.Popen([os.environ["PROGRAM"]])
try:
    wait_for_server()
    with ThreadPoolExecutor(12) as threads:
        play(threads)
finally:
    server.terminate()
    server.wait()
