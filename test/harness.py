"""Starts the built server for a script, and calls it."""
import contextlib, http.client, json, os, socket, subprocess, tempfile

PORT = int(os.environ["PORT"])
MIB = 1 << 20


def send(token, method, path, body=None):
    headers = {"Authorization": f"Bearer {token}"} if token else {}
    if isinstance(body, dict):
        body, headers["Content-Type"] = json.dumps(body), "application/json"
    connection = http.client.HTTPConnection("127.0.0.1", PORT, timeout=120)
    connection.request(method, path, body, headers)
    return connection.getresponse()


def call(token, method, path, body=None, status=200):
    with send(token, method, path, body) as response:
        text = response.read()
        assert response.status == status, (path, response.status, text)
        return json.loads(text) if text else None


def begin(token, method, path, length=0):
    """Sends just the head of a request, and returns its socket."""
    connection = socket.create_connection(("127.0.0.1", PORT), timeout=120)
    headers = f"host: 127.0.0.1\r\nauthorization: Bearer {token}\r\ncontent-length: {length}\r\n"
    connection.sendall(f"{method} {path} HTTP/1.1\r\n{headers}\r\n".encode())
    return connection


def upload(token, team, content):
    return call(token, "POST", f"/teams/{team}/files?name=export", content, 201)["id"]


def join(root, name, team, quota_bytes):
    token = call(None, "POST", "/join", {"name": name, "password": f"{name} password"})["token"]
    call(root, "PUT", f"/admin/teams/{team}", {"quota_bytes": quota_bytes}, 201)
    call(root, "PUT", f"/admin/teams/{team}/members/{name}", None, 204)
    return token


@contextlib.contextmanager
def server(**settings):
    """Yields the administrator's token."""
    with tempfile.TemporaryDirectory() as folder:
        settings.update(PORT=str(PORT), DATA=folder, ADMIN_NAME="root", ADMIN_PASSWORD="root password")
        process = subprocess.Popen(
            [os.environ["PROGRAM"]], env=settings, stdout=subprocess.PIPE, stderr=subprocess.DEVNULL
        )
        try:
            process.stdout.readline()
            yield call(None, "POST", "/login", {"name": "root", "password": "root password"})["token"]
        finally:
            process.kill()
            process.wait()
