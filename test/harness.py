# Starts the built server and plays it, for market.py and slow/yard.py.
import os
import re
import socket
import subprocess
import time

PORT = int(os.environ["PORT"])
BOXES = range(2, 13)
SOLVING_BOXES = (7, 9, 11)  # Together, these leave a farm cart one possible total.


class Server:
    """Runs from its creation to the end of its `with` block."""

    def __init__(self, data, pace):
        self.data = data
        self.start(pace)

    def __enter__(self):
        return self

    def __exit__(self, *_):
        self.crash()

    def start(self, pace):
        flags = ["--listen", f"127.0.0.1:{PORT}", "--data", self.data, "--pace", str(pace)]
        self.process = subprocess.Popen([os.environ["PROGRAM"], *flags], stdout=subprocess.PIPE)
        assert self.process.stdout.readline().startswith(b"listening")

    def crash(self):
        self.process.kill()
        self.process.wait()

    def crash_and_restart(self, pace, seconds_down=0):
        self.crash()
        time.sleep(seconds_down)
        self.start(pace)


class Trader:
    def __init__(self, first_line):
        self.connection = socket.create_connection(("127.0.0.1", PORT), timeout=60)
        self.file = self.connection.makefile()  # Writing to this would drop what it has read ahead.
        self.news = []
        self.reply()
        self.login = self.ask(first_line)[0].partition("way back in: ")[2]

    def reply(self):
        lines = []
        while not lines or lines[-1][:2] not in ("OK", "NO", "??"):
            line = self.file.readline()
            assert line, "the server closed the connection"
            (self.news if line.startswith("* ") else lines).append(line.rstrip("\n"))
        return lines

    def send(self, lines):
        self.connection.sendall("".join(f"{line}\n" for line in lines).encode())

    def attempt(self, line):
        self.send([line])
        return self.reply()

    def ask(self, line):
        lines = self.attempt(line)
        assert lines[-1].startswith("OK"), (line, lines)
        return lines

    def least_time(self, line):
        """The least of many tries, so that a busy machine makes no difference."""
        times = []
        for _ in range(40):
            began = time.perf_counter()
            self.attempt(line)
            times.append(time.perf_counter() - began)
        return min(times)

    def table(self, line):
        """Returns each row's cells, by their headings."""
        rows = [re.split(" {2,}", row) for row in self.ask(line)[:-1]]
        return [dict(zip(rows[0], row, strict=True)) for row in rows[1:]]

    def market(self):
        while not (rows := self.table("market")):  # The first carts may not be in yet.
            time.sleep(0.05)
        return rows

    def combine(self, carts):
        """Returns the new cart's number."""
        return re.search(r"cart (\d+)", self.ask(f"combine {carts}")[-1])[1]

    def pack_and_offer(self, clue, price):
        self.ask(f"pack {clue}")
        self.ask(f"offer {clue} {price}")

    def sell(self, cart, expected_eggs):
        assert f"counts {expected_eggs:,} eggs" in self.ask(f"sell {cart}")[-1]

    def carts(self):
        return re.findall(r"\d+", self.ask("me")[2])

    def totals(self, cart):
        page = " ".join(self.ask(f"notebook {cart}"))
        runs = re.search(r"possible totals?:([-\d ]+)", page)[1].split()
        ends = [[int(end) for end in run.split("-")] for run in runs]
        return [total for pair in ends for total in range(pair[0], pair[-1] + 1)]


def rich_ann(friends):
    """Ann joins, and each friend pays her 3,000 coins for a clue."""
    ann = Trader("join ann")
    cart = ann.market()[-1]
    ann.ask(f"bid {cart['CART']} {cart['RESERVE']}")  # This keeps the cart in the game.
    clue = f"{cart['CART']} 2"
    ann.pack_and_offer(clue, 3000)
    for number in range(friends):
        Trader(f"join friend{number}").ask(f"buy {clue} 3000")
    return ann


def win_carts(trader, wanted, study=lambda cart: None):
    """Bids until the trader owns just this many carts, and calls `study` after each bid."""
    chosen = set()
    while len(owned := trader.carts()) < wanted:
        on_sale = trader.market()
        chosen.update(trader.carts())  # An earlier bid may have won one.
        for row in on_sale:
            cart = row["CART"]
            if cart in chosen or len(chosen) == wanted:
                continue
            # It may have just left.
            if trader.attempt(f"bid {cart} {row['RESERVE']}")[-1].startswith("OK"):
                chosen.add(cart)
                study(cart)
        time.sleep(0.5)
    assert len(owned) == wanted
    return owned
