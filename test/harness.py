"""Starts the built server and calls it, for the scripts here and in slow/."""
import contextlib, hashlib, http.client, json, os, socket, subprocess, tempfile, time

PORT = int(os.environ.get("PORT", 8124))
MIB = 1 << 20
TIMEOUT_SECONDS = 120


@contextlib.contextmanager
def running(program, folder, log=subprocess.DEVNULL, **settings):
    """Starts `program` on the data in `folder`, yields its process once it's ready, and then kills it."""
    settings.update(PORT=str(PORT), DATA=folder, ADMIN_NAME="root", ADMIN_PASSWORD="root password")
    process = subprocess.Popen([program], env=settings, stdout=subprocess.PIPE, stderr=log)
    try:
        process.stdout.readline()
        yield process
    finally:
        process.kill()
        process.wait()


@contextlib.contextmanager
def server(program=None, **settings):
    """Runs `program`, or else $PROGRAM, with no data, and yields the administrator's token."""
    with tempfile.TemporaryDirectory() as folder, running(program or os.environ["PROGRAM"], folder, **settings):
        yield log_in("root")


class Client:
    """Sends all of its requests on one connection, so that the time of a later one leaves out connecting."""

    def __init__(self, token, timeout=TIMEOUT_SECONDS):
        self.token = token
        self.connection = http.client.HTTPConnection("127.0.0.1", PORT, timeout=timeout)

    def send(self, method, path, body=None, headers={}):
        """Returns the response, with its body unread."""
        headers = dict(headers)
        if self.token:
            headers["Authorization"] = f"Bearer {self.token}"
        if isinstance(body, dict):
            body, headers["Content-Type"] = json.dumps(body), "application/json"
        self.connection.request(method, path, body, headers)
        return self.connection.getresponse()

    def read(self, method, path, body=None, status=200, headers={}):
        """Checks the response's status, and returns its bytes."""
        with self.send(method, path, body, headers) as response:
            content = response.read()
            assert response.status == status, (path, response.status, content)
            return content

    def call(self, method, path, body=None, status=200, headers={}):
        """Checks the response's status, and returns its JSON."""
        content = self.read(method, path, body, status, headers)
        return json.loads(content) if content else None


# Each of the functions below opens a connection of its own, so several threads can call them at once.


def call(token, method, path, body=None, status=200):
    return Client(token).call(method, path, body, status)


def begin(token, method, path, length=0):
    """Sends just the head of a request, and returns its socket."""
    connection = socket.create_connection(("127.0.0.1", PORT), timeout=TIMEOUT_SECONDS)
    headers = f"host: 127.0.0.1\r\nauthorization: Bearer {token}\r\ncontent-length: {length}\r\n"
    connection.sendall(f"{method} {path} HTTP/1.1\r\n{headers}\r\n".encode())
    return connection


def log_in(name):
    return call(None, "POST", "/login", {"name": name, "password": f"{name} password"})["token"]


def sign_up(name):
    return call(None, "POST", "/join", {"name": name, "password": f"{name} password"})["token"]


def add_team(root, team, quota_bytes, names):
    call(root, "PUT", f"/admin/teams/{team}", {"quota_bytes": quota_bytes}, 201)
    for name in names:
        call(root, "PUT", f"/admin/teams/{team}/members/{name}", None, 204)


def join(root, name, team, quota_bytes):
    """Signs up the only member of a new team, and returns their token."""
    token = sign_up(name)
    add_team(root, team, quota_bytes, [name])
    return token


def upload(token, team, content):
    """Returns the new file's id."""
    return call(token, "POST", f"/teams/{team}/files?name=export", content, 201)["id"]


def digest_of(content):
    return hashlib.sha256(content).hexdigest()


def offer(token, team, digest, status=201, timeout=TIMEOUT_SECONDS):
    """Returns the new file, or the refusal."""
    return Client(token, timeout).call("POST", f"/teams/{team}/known-files?name=export", {"sha256": digest}, status)


def begin_download(token, team, id):
    """Returns the response, with its body unread."""
    return Client(token).send("GET", f"/teams/{team}/files/{id}")


def download(token, team, id):
    return Client(token).read("GET", f"/teams/{team}/files/{id}")


@contextlib.contextmanager
def timed(what):
    started = time.monotonic()
    yield
    print(f"{what}: {time.monotonic() - started:.1f} s", flush=True)
