#!/usr/bin/env python3
# Plays the built server over real sockets: crowds, the largest load, and the limit on joins.
import math
import os
import re
import socket
import subprocess
import time
from concurrent.futures import ThreadPoolExecutor

PORT = int(os.environ["PORT"])
BOXES = range(2, 13)


def start(data, pace):
    flags = ["--listen", f"127.0.0.1:{PORT}", "--data", data, "--pace", str(pace)]
    server = subprocess.Popen([os.environ["PROGRAM"], *flags], stdout=subprocess.PIPE)
    assert server.stdout.readline().startswith(b"listening")
    return server


def crash(server):
    server.kill()
    server.wait()


class Trader:
    def __init__(self, first_line):
        self.file = socket.create_connection(("127.0.0.1", PORT), timeout=60).makefile("rw")
        self.news = []
        self.reply()
        self.login = self.ask(first_line)[0].partition("way back in: ")[2]

    def reply(self):
        lines = []
        while not lines or lines[-1][:2] not in ("OK", "NO", "??"):
            line = self.file.readline()
            assert line, "the server closed the connection"
            (self.news if line.startswith("* ") else lines).append(line.rstrip("\n"))
        return lines

    def attempt(self, line):
        self.file.write(line + "\n")
        self.file.flush()
        return self.reply()

    def ask(self, line):
        lines = self.attempt(line)
        assert lines[-1].startswith("OK"), (line, lines)
        return lines

    def least_time(self, line):
        """The least of many tries, so that a busy machine makes no difference."""
        times = []
        for _ in range(40):
            began = time.perf_counter()
            self.attempt(line)
            times.append(time.perf_counter() - began)
        return min(times)

    def market(self):
        while len(lines := self.ask("market")) == 2:  # The first carts may not be in yet.
            time.sleep(0.05)
        return [row.split() for row in lines[1:-1]]

    def carts(self):
        return re.findall(r"\d+", self.ask("me")[2])

    def totals(self, cart):
        page = " ".join(self.ask(f"notebook {cart}"))
        runs = re.search(r"possible totals?:([-\d ]+)", page)[1].split()
        ends = [[int(end) for end in run.split("-")] for run in runs]
        return [total for pair in ends for total in range(pair[0], pair[-1] + 1)]


def crowd(size):
    def play(number):
        trader = Trader(f"join t{number}")
        trader.market()
        for box in BOXES:
            trader.ask(f"pack 5 {box}")
            trader.ask(f"offer 5 {box} {1 + number}")
        trader.ask(f"bid 5 {2000 + number % 500}")
        return trader

    server = start("crowd", 3600)
    try:
        began = time.time()
        with ThreadPoolExecutor(100) as pool:
            traders = list(pool.map(play, range(size)))
        print(f"{size} traders each bought and offered every clue in {time.time() - began:.1f} s")
        answer = traders[0].totals(5)
        assert len(answer) == 1 and all(trader.totals(5) == answer for trader in traders)

        crash(server)
        server = start("crowd", 3600)
        last = Trader(traders[-1].login)
        assert last.totals(5) == answer
        assert last.market()[4][5:] == [str(size), str(2000 + (size - 1) % 500)]
        server.terminate()
        assert server.wait(20) == 0
    finally:
        crash(server)


def rush(size):
    """Everyone buys 44 clues at once, and still hears the one notice that's for them."""
    clues = [f"{cart} {box}" for cart in range(2, 6) for box in BOXES]
    server = start("rush", 3600)
    try:
        ann = Trader("join ann")
        ann.market()
        ann.ask("pack 1 2")
        for clue in clues:
            ann.ask(f"pack {clue}")
            ann.ask(f"offer {clue} 1")
        buyers = [Trader(f"join t{number}") for number in range(size)]

        began = time.time()
        for buyer in buyers:
            buyer.file.write("".join(f"buy {clue} 1\n" for clue in clues))
            buyer.file.flush()
        ann.ask("offer 1 2 1")
        for buyer in buyers:
            assert all(buyer.reply()[-1].startswith("OK") for _ in clues)
            buyer.ask("me")
            assert buyer.news == ["* ann offers cart 1 in boxes of 2, for 1 coin."], buyer.news
        print(f"{size} traders each bought 44 clues at once in {time.time() - began:.1f} s")
    finally:
        crash(server)


def largest_load():
    server = start("load", 1)
    try:
        # Friends pay Ann for a clue, so that she can afford sixteen carts.
        ann = Trader("join ann")
        cart = ann.market()[-1][0]
        ann.ask(f"bid {cart} 2500")
        ann.ask(f"pack {cart} 2")
        ann.ask(f"offer {cart} 2 3000")
        for number in range(15):
            Trader(f"join friend{number}").ask(f"buy {cart} 2 3000")

        while len(ann.carts()) < 16:
            for row in ann.market():
                if row[6] == "-":
                    ann.attempt(f"bid {row[0]} {row[4]}")  # It may have just left.
            time.sleep(0.5)

        parts = ann.carts()[:16]
        eggs = 0
        for part in parts:
            for box in (7, 9, 11):
                ann.ask(f"pack {part} {box}")
            [count] = ann.totals(part)
            eggs += count

        # Any trader may try the load, and one with no clues has the most totals to add up.
        tried = " ".join(parts)
        assert ann.totals(tried) == [eggs]
        outsider = Trader("join outsider")
        solved, unsolved = (trader.least_time(f"notebook {tried}") for trader in (ann, outsider))
        print(f"a trial took {solved * 1e3:.2f} ms with clues, and {unsolved * 1e3:.2f} without")
        assert unsolved < 10 * solved
        tried_blind = outsider.totals(tried)

        load = parts[0]
        for part in parts[1:]:
            load = re.search(r"cart (\d+)", ann.ask(f"combine {load} {part}")[-1])[1]

        crash(server)
        server = start("load", 1)
        ann, stranger = Trader(ann.login), Trader("join stranger")
        assert ann.totals(load) == [eggs]

        # Everyone waits while a notebook is worked out, so knowing less mustn't cost much more.
        solved, unsolved = (trader.least_time(f"notebook {load}") for trader in (ann, stranger))
        print(f"a notebook took {solved * 1e3:.2f} ms with clues, and {unsolved * 1e3:.2f} without")
        assert unsolved < 10 * solved

        blind = stranger.totals(load)
        heading = stranger.ask(f"notebook {load}")[0]
        fewest, most = map(int, re.search(r"(\d+) to (\d+) eggs", heading).groups())
        assert blind == tried_blind == list(range(fewest, most + 1))

        for box in BOXES:
            ann.ask(f"pack {load} {box}")
            ann.ask(f"offer {load} {box} 1")
        figures = [row.split()[5:] for row in stranger.ask(f"clues {load}")[1:-1]]
        assert figures == [[str(len(blind)), str(math.ceil(len(blind) / box))] for box in BOXES]
        clues = stranger.least_time(f"clues {load}")
        print(f"every clue on offer for it took {clues * 1e3:.2f} ms")
        assert clues < 5 * unsolved

        assert f"counts {eggs:,} eggs" in ann.ask(f"sell {load}")[-1]
    finally:
        crash(server)


def own_addresses():
    """A proxy that spreads its clients over the loopback's addresses gets no more joins."""

    def join(name, source):
        with socket.create_connection(("127.0.0.1", PORT), 60, (source, 0)) as connection:
            connection.sendall(f"join {name}\n".encode())
            lines = connection.makefile()
            return next(line for line in lines if line.startswith(("OK Welcome", "NO")))

    server = start("door", 3600)
    try:
        # A join that's refused counts too.
        for number in range(1000):
            verdict = join(f"t{number % 100}", f"127.0.0.{1 + number % 4}")
            assert verdict.startswith("OK" if number < 100 else "NO That name is taken."), verdict
        for source in ("127.0.0.1", "127.9.9.9"):
            assert join("late", source).startswith("NO Too many people"), source
    finally:
        crash(server)


if __name__ == "__main__":
    crowd(int(os.environ.get("CROWD", 300)))
    rush(500)
    largest_load()
    own_addresses()
