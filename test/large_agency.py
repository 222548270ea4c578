#!/usr/bin/env python3
"""Fills the built server with more briefs than one request's memory could hold, and reads it.

Then one performer accepts a year of such jobs in one call, and another fills a year with as many
entries of own work as the highest limit allows.
"""
import datetime
import http.client
import json
import os
import queue
import quopri
import re
import socket
import socketserver
import subprocess
import threading
import time
import uuid
from concurrent.futures import ThreadPoolExecutor

PORT = int(os.environ["PORT"])
PASSWORD = "a-long-password"
PERFORMERS, JOBS_EACH = 50, 720  # about two years of a job a day
LEAVERS = 10
LONGEST_BRIEF = "🎤" * 2000
LONGEST_TITLE = "🎤" * 80
ENTRIES_A_DAY = 333  # at a point each, under a limit of 999

mails = queue.Queue()


class MailRelay(socketserver.StreamRequestHandler):
    def handle(self):
        self.wfile.write(b"220 ready\r\n")
        for line in self.rfile:
            if line.startswith(b"DATA"):
                self.wfile.write(b"354 go on\r\n")
                mails.put(quopri.decodestring(b"".join(iter(self.rfile.readline, b".\r\n"))).decode())
            self.wfile.write(b"221 bye\r\n" if line.startswith(b"QUIT") else b"250 ok\r\n")


class Client:
    def __init__(self, cookie=""):
        self.cookie = cookie
        self.connection = http.client.HTTPConnection("127.0.0.1", PORT, timeout=60)

    def call(self, export, **arguments):
        headers = {
            "content-type": "application/json",
            "cookie": self.cookie,
            "origin": f"http://127.0.0.1:{PORT}",
            "idempotency-key": str(uuid.uuid4()),
        }
        body = json.dumps(arguments, ensure_ascii=False).encode()
        self.connection.request("POST", f"/_calls/{export}", body, headers)
        reply = self.connection.getresponse()
        text = reply.read()
        assert reply.status == 200, f"{export} got {reply.status}: {text.decode()}"
        self.cookie = reply.getheader("set-cookie", self.cookie).split(";")[0]
        return json.loads(text)


def signed_in(name):
    client = Client()
    client.call("account/sign_in", email=f"{name}@example.com", password=PASSWORD)
    return client


def new_performer(admin, name):
    admin.call("people/invite", name=name, email=f"{name}@example.com", role="performer")
    code = re.search(r"/reset#(\S+)", mails.get(timeout=30)).group(1)
    Client().call("reset/set_password", code=code, password=PASSWORD)
    performer = signed_in(name)
    performer.call("limits/set", change={"was": None, "now": 12})
    return performer


def fill_year(manager, performer):
    me = performer.call("account/me")
    for number in range(JOBS_EACH):
        date = datetime.date.fromisoformat(me["today"]) + datetime.timedelta(2 + number // 2)
        terms = dict(title="Chat", date=str(date), kind="chat", hours=1, extra=0, brief=LONGEST_BRIEF)
        manager.call("proposals/propose", performer_id=me["id"], terms=terms)


def jobs_found(client):
    query = dict(search="chat", filter="", sort="-points", page=1, page_size=25)
    return client.call("job_list/find", period="upcoming", query=query)["total"]


def jobs_in(lanes):
    return sum(len(day["jobs"]) for lane in lanes for day in lane["days"])


def check_agency():
    admin = signed_in("admin")
    performers = [new_performer(admin, f"performer{number}") for number in range(PERFORMERS)]
    with ThreadPoolExecutor(16) as pool:
        list(pool.map(lambda performer: fill_year(Client(admin.cookie), performer), performers))

    manager = Client(admin.cookie)
    performer = Client(performers[0].cookie)
    performer_id = performer.call("account/me")["id"]

    # Every query that reads more than one job has to answer, and with all that it should.
    assert manager.call("inbox/follow_ups") == []
    assert jobs_found(manager) == PERFORMERS * JOBS_EACH
    assert jobs_in(manager.call("board/week", offset=2)["lanes"]) == PERFORMERS * 14
    assert jobs_in([manager.call("board/four_weeks", performer_id=performer_id, offset=2)["lane"]]) == 56
    assert jobs_found(performer) == JOBS_EACH
    assert jobs_in([performer.call("board/own_weeks", offset=2)["lane"]]) == 56
    assert len(performer.call("inbox/waiting")) == JOBS_EACH
    assert performer.call("inbox/news") == []

    leavers = [person for person in manager.call("people/list") if person["role"] == "performer"][:LEAVERS]
    for leaver in leavers:
        manager.call("people/set_disabled", id=leaver["id"], is_disabled=True)
    dates = [item["card"]["offer"]["terms"]["date"] for item in manager.call("inbox/follow_ups")]
    assert len(dates) == LEAVERS * JOBS_EACH and dates == sorted(dates)


def check_accept_all():
    admin = signed_in("admin")
    performer = new_performer(admin, "eager")
    fill_year(admin, performer)
    listed = [dict(id=card["offer"]["id"], steps=card["steps"]) for card in performer.call("inbox/waiting")]
    accepted = performer.call("answers/accept_all", seen=listed)
    assert accepted == {"jobs": JOBS_EACH, "points": JOBS_EACH}
    assert performer.call("inbox/waiting") == []


def check_own_work():
    admin = signed_in("admin")
    performer = new_performer(admin, "busiest")
    performer.call("limits/set", change={"was": 12, "now": 999})
    me = performer.call("account/me")

    # It starts the day after tomorrow, so that passing midnight changes nothing.
    def ahead(days):
        return str(datetime.date.fromisoformat(me["today"]) + datetime.timedelta(days))

    def add_series(first):
        client = Client(performer.cookie)
        terms = dict(title=LONGEST_TITLE, date=ahead(first), kind="chat", hours=1, extra=0)
        for _ in range(ENTRIES_A_DAY):
            fits = client.call("own_work/add_weekly", terms=terms, until=ahead(365))
            assert [fit["verdict"] for fit in fits] == ["fits"] * 52

    def days_seen_by(client):
        return Client(client.cookie).call("board/four_weeks", performer_id=me["id"], offset=2)["lane"]["days"]

    with ThreadPoolExecutor(7) as pool:
        list(pool.map(add_series, range(2, 9)))

    performer = Client(performer.cookie)
    days = days_seen_by(performer)
    assert [len(day["entries"]) for day in days] == [ENTRIES_A_DAY] * 28
    assert [(day["own_points"], day["entries"]) for day in days_seen_by(admin)] == [(ENTRIES_A_DAY, [])] * 28
    fits = performer.call("own_work/preview_weekly", first=ahead(2), until=ahead(365), points=1)
    assert [fit["verdict"] for fit in fits] == ["overloads"] * 52

    card = performer.call("own_work/one", id=days[0]["entries"][0]["id"])
    performer.call("own_work/remove_with_later", seen=card)
    assert sum(day["own_points"] for day in days_seen_by(admin)) == ENTRIES_A_DAY * 28 - 4
    performer.call("days_off/mark", first=ahead(2), last=ahead(365), note="", removes_own_work=True)
    assert [(day["is_off"], day["entries"]) for day in days_seen_by(performer)] == [(True, [])] * 28


def wait_for_port():
    for _ in range(300):
        try:
            return socket.create_connection(("127.0.0.1", PORT)).close()
        except OSError:
            time.sleep(0.1)


def main():
    relay = socketserver.ThreadingTCPServer(("127.0.0.1", 0), MailRelay)
    relay.daemon_threads = True
    threading.Thread(target=relay.serve_forever, daemon=True).start()
    settings = {
        "ADMIN_EMAIL": "admin@example.com",
        "ADMIN_PASSWORD": PASSWORD,
        "SMTP": f"127.0.0.1:{relay.server_address[1]}",
        "MAIL_FROM": "app@example.com",
        "SITE_URL": f"http://127.0.0.1:{PORT}",
    }
    with open("server.log", "w") as log:
        server = subprocess.Popen([os.environ["PROGRAM"]], env=os.environ | settings, stderr=log)
    try:
        wait_for_port()
        check_agency()
        check_accept_all()
        check_own_work()
    finally:
        server.terminate()
        server.wait()


main()
