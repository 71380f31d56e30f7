# What the scripts share. The protocol here is written from README.md, and uses none of the program.
import contextlib, hashlib, hmac, os, socket, subprocess

PROGRAM, PORT = os.environ["PROGRAM"], int(os.environ["PORT"])
LOOPBACK = "127.0.0.1"
KEY = os.environ["SHORTHAND_KEY"] = "a key for the scripts"


@contextlib.contextmanager
def running(*arguments, **streams):
    process = subprocess.Popen([PROGRAM, *arguments], **streams)
    try:
        yield process
        process.terminate()
        assert process.wait(20) == 0
    finally:
        process.kill()


def address(host):
    return f"[{host}]:{PORT}" if ":" in host else f"{host}:{PORT}"


@contextlib.contextmanager
def broker(*options, host=LOOPBACK):
    with open("broker.log", "w") as log:
        with running("serve", "--listen", address(host), *options, stdout=log) as process:
            report(host)  # It asks until the broker is up.
            yield process


def report(host=LOOPBACK):
    lines = subprocess.check_output([PROGRAM, "report", "--broker", address(host)], text=True)
    return [{name: int(number) for name, number in (word.split("=") for word in line.split()[1:])}
            for line in lines.splitlines()]


def connect(host=LOOPBACK):
    link = socket.socket(socket.AF_INET6 if ":" in host else socket.AF_INET, socket.SOCK_DGRAM)
    link.connect((host, PORT))
    link.settimeout(30)
    return link


def get_ticket(link, id):
    link.send(b"H" + id + bytes(16))
    return link.recv(2000)[1:]


def publish(link, line):
    head, command = b"C" + get_ticket(link, os.urandom(4)), b"P" + line
    link.send(head + hmac.digest(hashlib.sha256(KEY.encode()).digest(), head + command, "sha256") + command)
    assert link.recv(2000) == b"a" + head[1:5]


def learn(table, offer):
    if int.from_bytes(offer[5:7], "big") == len(table):
        rest = offer[7:]
        while rest:
            table.append(rest[1:1 + rest[0]])
            rest = rest[1 + rest[0]:]


def read(table, datagram):
    if datagram[:1] == b"p":
        return datagram[1:]
    text, spelling = bytearray(), iter(datagram[5:])
    for byte in spelling:
        if 0x0E <= byte <= 0x1F:
            text += table[byte - 0x0E]
        elif 0xFB <= byte <= 0xFE:
            text += table[18 + 256 * (byte - 0xFB) + next(spelling)]
        else:
            text.append(next(spelling) if byte == 0xFF else byte)
    return bytes(text)
