#!/usr/bin/env python3
# Fills the built server with junk offers, and opens the desk. A scene can't show what that takes.
import datetime, http.client, json, os, re, subprocess, time, uuid
from concurrent.futures import ThreadPoolExecutor

PORT = int(os.environ["PORT"])
PASSWORD = "a-password"
TERMS = {"starts": "18:00:00", "ends": "22:00:00", "price": 200}
DATES = [str(datetime.date.today() + datetime.timedelta(days=2 + n)) for n in range(364)]


def wait_for(what, find):
    for _ in range(600):
        if found := find():
            return found
        time.sleep(0.1)
    raise TimeoutError(what)


def logged(pattern):
    with open("server.log") as log:
        return re.search(pattern, log.read(), re.S)


def start():
    settings = {"DATA": "data", "SMTP": "log", "ADMIN_EMAIL": "admin@example.com", "ADMIN_PASSWORD": PASSWORD}
    with open("server.log", "w") as log:
        return subprocess.Popen([os.environ["PROGRAM"]], env=os.environ | settings, stdout=log, stderr=log)


class Client:
    cookie = ""

    def call(self, export, **arguments):
        headers = {"content-type": "application/json", "cookie": self.cookie, "idempotency-key": str(uuid.uuid4())}
        connection = http.client.HTTPConnection("127.0.0.1", PORT, timeout=60)
        connection.request("POST", f"/_calls/{export}", json.dumps(arguments), headers)
        reply = connection.getresponse()
        body = reply.read()
        connection.close()
        assert reply.status == 200, f"{export} got {reply.status}: {body}"
        self.cookie = reply.getheader("set-cookie", self.cookie).split(";")[0]
        return json.loads(body)

    def offer(self, group, date, pledges):
        shown = {"evenings": [{"date": date, "terms": TERMS}], "pledges": pledges, "extra": 0}
        chore_ids = [pledge["chore_id"] for pledge in pledges]
        proposal = {"group": group, "purpose": "", "dates": [date], "chore_ids": chore_ids, "extra": None}
        return self.call("offers/make", shown=shown, proposal=proposal)


def signed_in_admin():
    wait_for("the server's start", lambda: logged(f"ready {PORT}"))
    admin = Client()
    admin.call("account/sign_in", email="admin@example.com", password=PASSWORD)
    return admin


def joined(name):
    client, account = Client(), {"name": name, "email": f"{name}@example.com", "password": PASSWORD}
    client.call("account/join", **account, code=None)
    code = wait_for("a mailed code", lambda: logged(rf'to "{name}@example.com".*?mail: +(\S+)\n'))
    client.call("account/join", **account, code=code[1])
    return client


def fill_hall(admin):
    for date in DATES:
        admin.call("evenings/post", date=date, evening={"terms": TERMS, "note": ""}, weeks=1)

    pledges = []
    for number in range(50):
        job = {"title": f"Chore {number}", "details": "x" * 500, "credit": 10}
        chore_id = admin.call("chores/add", chore={"job": job, "due": "2026-10-01", "is_urgent": False})
        pledges.append({"chore_id": chore_id, "job": job, "outcome": "to_do"})

    booking = joined("ann").offer("Choir", DATES[0], [])
    seen = lambda: admin.call("statement/of_offer", id=booking)["summary"]
    admin.call("decisions/accept", seen=seen(), reading={"versions": {booking: 1}, "ended_count": 0})
    admin.call("bookings/record_payment", seen=seen(), amount=50, note="")

    spammers = [joined(f"junk{number}") for number in range(11)]
    with ThreadPoolExecutor(4) as pool:
        list(pool.map(lambda spammer: [spammer.offer("Junk", date, pledges) for date in DATES[1:]], spammers))


def check_desk(admin):
    desk = admin.call("desk/overview")
    assert [booking["group"] for booking in desk["bookings"]] == ["Choir"]
    assert desk["totals"] == {"received": 50, "still_due": 150, "due_back": 0, "work_done": 0, "work_promised": 0}
    assert sum(DATES[1] in offer["compared_on"] for offer in desk["waiting"]) == 11
    assert desk["has_more"]
    assert len(admin.call("comparison/for_evening", date=DATES[1])["rivals"]) == 11


server = start()
try:
    admin = signed_in_admin()
    fill_hall(admin)
    check_desk(admin)

    for person in admin.call("people/list"):
        if person["name"].startswith("junk"):
            admin.call("people/set_disabled", id=person["id"], is_disabled=True)
    check_desk(admin)

    server.kill()
    server.wait()
    server = start()
    check_desk(signed_in_admin())
finally:
    server.kill()
    server.wait()
