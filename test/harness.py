# What the scripts here share: the server's settings, starting it, and sending it requests. PROGRAM is
# the built server, PORT and the next few are free ports, and DATABASE_URL is an empty database.
import contextlib
import http.client
import json
import os
import subprocess
import time

PROGRAM = os.environ["PROGRAM"]
PORT = int(os.environ["PORT"])
DATABASE_URL = os.environ["DATABASE_URL"]
PASSWORD = "floc and foam"
SETTINGS = {
    **os.environ,
    "MANAGER_NAME": "meg",
    "MANAGER_PASSWORD": PASSWORD,
    "PLANT_TIME_ZONE": "UTC",
    # An order that met a shift change would be refused, so the only one is about 12 hours away.
    "SHIFTS": f"day={(time.gmtime().tm_hour + 12) % 24:02}:00",
}


@contextlib.contextmanager
def server(port=PORT, database_url=DATABASE_URL):
    """Runs a copy of the server, and kills it without warning when the block ends."""
    settings = {**SETTINGS, "PORT": str(port), "DATABASE_URL": database_url}
    with subprocess.Popen([PROGRAM], env=settings, stdout=subprocess.PIPE) as process:
        try:
            assert process.stdout.readline().startswith(b"ready"), "the server didn't start"
            yield
        finally:
            process.kill()


def send(method, path, token=None, body=None, port=PORT, body_delay=0):
    """Returns the status and the text of the reply. The body follows the headers by `body_delay` seconds."""
    content = b"" if body is None else json.dumps(body).encode()
    with contextlib.closing(http.client.HTTPConnection("127.0.0.1", port, timeout=60)) as connection:
        connection.putrequest(method, path)
        connection.putheader("Content-Type", "application/json")
        connection.putheader("Content-Length", len(content))
        if token:
            connection.putheader("Authorization", f"Bearer {token}")
        connection.endheaders()
        time.sleep(body_delay)
        connection.send(content)
        response = connection.getresponse()
        return response.status, response.read().decode("utf-8-sig")


def call(method, path, token=None, body=None):
    """Returns the text of the reply, which has to be a success."""
    status, text = send(method, path, token, body)
    assert status in (200, 201), (method, path, status, text)
    return text


def sign_in(name):
    """Returns a token."""
    return json.loads(call("POST", "/login", body={"name": name, "password": PASSWORD}))["token"]
