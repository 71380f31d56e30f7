# What the scripts share. The protocol here is written from README.md, and uses none of the program.
import contextlib, hashlib, hmac, os, resource, socket, subprocess

PROGRAM, PORT = os.environ["PROGRAM"], int(os.environ["PORT"])
LOOPBACK = "127.0.0.1"
KEY = os.environ["SHORTHAND_KEY"] = "a key for the scripts"


@contextlib.contextmanager
def running(*arguments, **streams):
    process = subprocess.Popen([PROGRAM, *arguments], **streams)
    try:
        yield process
        process.terminate()
        assert process.wait(20) == 0
    finally:
        process.kill()


def address(host):
    return f"[{host}]:{PORT}" if ":" in host else f"{host}:{PORT}"


@contextlib.contextmanager
def broker(*options, host=LOOPBACK):
    with open("broker.log", "w") as log:
        with running("serve", "--listen", address(host), *options, stdout=log) as process:
            report(host)  # It asks until the broker is up.
            yield process


def report(host=LOOPBACK):
    lines = subprocess.check_output([PROGRAM, "report", "--broker", address(host)], text=True)
    return [{name: int(number) for name, number in (word.split("=") for word in line.split()[1:])}
            for line in lines.splitlines()]


def connect(host=LOOPBACK):
    client = socket.socket(socket.AF_INET6 if ":" in host else socket.AF_INET, socket.SOCK_DGRAM)
    client.connect((host, PORT))
    client.settimeout(30)
    return client


# Returns a socket that a real subscriber can take for its broker, and its address.
def listen():
    server = socket.socket(socket.AF_INET, socket.SOCK_DGRAM)
    server.bind((LOOPBACK, 0))
    server.settimeout(30)
    return server, f"{LOOPBACK}:{server.getsockname()[1]}"


# Makes room for a thousand clients.
def raise_file_limit():
    hard_limit = resource.getrlimit(resource.RLIMIT_NOFILE)[1]
    resource.setrlimit(resource.RLIMIT_NOFILE, (min(4096, hard_limit), hard_limit))


def get_ticket(client, id):
    client.send(b"H" + id + bytes(16))
    return client.recv(2000)[1:]


def publish(client, line):
    head, command = b"C" + get_ticket(client, os.urandom(4)), b"P" + line
    client.send(head + hmac.digest(hashlib.sha256(KEY.encode()).digest(), head + command, "sha256") + command)
    assert client.recv(2000) == b"a" + head[1:5]


# A session that the script holds with the real broker. `answer` is what its request brought.
class Crew:
    def __init__(self, topics, host=LOOPBACK, catches_up=False):
        self.client, self.id, self.table = connect(host), os.urandom(4), []
        self.request = (b"N" if catches_up else b"S") + get_ticket(self.client, self.id) + topics
        self.client.send(self.request)
        self.answer = self.receive()

    def receive(self):
        return self.client.recv(2000)

    # Takes up an offer, and returns the size of its confirmation.
    def confirm(self, offer):
        learn(self.table, offer)
        return self.client.send(b"K" + self.id + len(self.table).to_bytes(2, "big"))

    def is_told_goodbye(self):
        return self.receive() == b"x" + self.id + b"\1"


def subscribe(topics, host=LOOPBACK):
    crew = Crew(topics, host)
    assert crew.answer == b"a" + crew.id
    return crew


# Plays the broker to a real subscriber that catches up on one topic.
class StandIn:
    def __init__(self):
        self.server, self.address = listen()

    # Gives it a ticket, and then a session in which the topic has had no bulletins.
    def accept(self):
        hello, self.crew = self.server.recvfrom(2000)
        self.id = hello[1:5]
        self.send(b"t", hello[5:])
        assert self.receive()[:1] == b"N"
        self.send(b"s", bytes(18))

    def send(self, letter, rest):
        self.server.sendto(letter + self.id + rest, self.crew)

    def send_copy(self, number, line):
        self.send(b"n", number.to_bytes(4, "big") + line)

    def receive(self):
        return self.server.recv(2000)


def learn(table, offer):
    if int.from_bytes(offer[5:7], "big") == len(table):
        rest = offer[7:]
        while rest:
            table.append(rest[1:1 + rest[0]])
            rest = rest[1 + rest[0]:]


def read(table, datagram):
    if datagram[:1] == b"p":
        return datagram[1:]
    text, spelling = bytearray(), iter(datagram[5:])
    for byte in spelling:
        if 0x0E <= byte <= 0x1F:
            text += table[byte - 0x0E]
        elif 0xFB <= byte <= 0xFE:
            text += table[18 + 256 * (byte - 0xFB) + next(spelling)]
        else:
            text.append(next(spelling) if byte == 0xFF else byte)
    return bytes(text)
