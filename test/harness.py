"""What the scripts here and in slow/ share: running the built server, and calling it and its database.

They find the program in PROGRAM, a free port in PORT and an empty database in DATABASE_URL.
"""
import contextlib
import http.client
import json
import os
import subprocess
import time
import urllib.parse
from concurrent.futures import ThreadPoolExecutor

ADMIN = "a token for these scripts only"
PORT = int(os.environ["PORT"])


@contextlib.contextmanager
def serving(ports=(PORT,)):
    """Runs a copy of the server on each port. They all start at once, and log to the current folder."""
    with contextlib.ExitStack() as stack:
        for port in ports:
            env = {**os.environ, "PORT": str(port), "ADMIN_TOKEN": ADMIN}
            with open(f"server-{port}.log", "a") as log:
                server = subprocess.Popen([os.environ["PROGRAM"]], env=env, stdout=log, stderr=log)
            stack.callback(server.wait)
            stack.callback(server.terminate)
        for port in ports:
            wait_until_ready(port)
        yield


def wait_until_ready(port):
    deadline = time.monotonic() + 30
    while time.monotonic() < deadline:
        with contextlib.suppress(OSError), connect(port) as connection:
            connection.request("GET", "/healthz")
            if connection.getresponse().status == 200:
                return
        time.sleep(0.01)
    raise SystemExit("the server didn't start")


def connect(port):
    return contextlib.closing(http.client.HTTPConnection("127.0.0.1", port, timeout=60))


def send(connection, token, method, path, body=None, status=None):
    data = None if body is None else json.dumps(body, separators=(",", ":"))
    headers = {"authorization": f"Bearer {token}", "content-type": "application/json"}
    connection.request(method, path, data, headers)
    reply = connection.getresponse()
    text = reply.read()
    assert reply.status == (status or (200 if method == "GET" else 201)), (path, reply.status, text)
    return json.loads(text)


def call(token, method, path, body=None, status=None, port=PORT):
    """Returns the reply's JSON. Unless a status is given, a GET has to get 200, and a write 201."""
    with connect(port) as connection:
        return send(connection, token, method, path, body, status)


def all_items(token, path, limit=None):
    """Reads every page of a list. It keeps one connection, so that connecting hides no slow page."""
    query = {} if limit is None else {"limit": limit}
    items = []
    with connect(PORT) as connection:
        while True:
            page = send(connection, token, "GET", f"{path}?{urllib.parse.urlencode(query)}".rstrip("?"))
            items += page["items"]
            if not page.get("next"):
                return items
            query["after"] = page["next"]


def issue_token(account):
    return call(ADMIN, "POST", f"/accounts/{account}/token")["token"]


def add_party(role):
    """Returns a new account's id and token."""
    account = call(ADMIN, "POST", "/accounts", {"name": role, "role": role})["id"]
    return account, issue_token(account)


def for_each(indexes, action):
    """Runs eight of the actions at a time, and returns their results in order."""
    with ThreadPoolExecutor(8) as pool:
        return list(pool.map(action, indexes))


def send_sql(text):
    """Returns the rows that psql prints."""
    command = ["psql", "--quiet", "--tuples-only", "--set", "ON_ERROR_STOP=1", os.environ["DATABASE_URL"]]
    return subprocess.run(command, input=text, text=True, check=True, stdout=subprocess.PIPE).stdout
