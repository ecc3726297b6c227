#!/usr/bin/env python3
# Plays the built server over real sockets: crowds, the largest load, and the limit on joins.
import math
import os
import re
import socket
import time
from concurrent.futures import ThreadPoolExecutor

from harness import BOXES, PORT, SOLVING_BOXES, Server, Trader, rich_ann, win_carts


def crowd(size):
    def play(number):
        trader = Trader(f"join t{number}")
        trader.market()
        for box in BOXES:
            trader.pack_and_offer(f"5 {box}", 1 + number)
        trader.ask(f"bid 5 {2000 + number % 500}")
        return trader

    with Server("crowd", pace=3600) as server:
        began = time.time()
        with ThreadPoolExecutor(100) as pool:
            traders = list(pool.map(play, range(size)))
        print(f"{size} traders each bought and offered every clue in {time.time() - began:.1f} s")
        answer = traders[0].totals(5)
        assert len(answer) == 1 and all(trader.totals(5) == answer for trader in traders)

        server.crash_and_restart(pace=3600)
        last = Trader(traders[-1].login)
        assert last.totals(5) == answer
        cart = last.market()[4]
        assert (cart["BIDS"], cart["YOURS"]) == (str(size), str(2000 + (size - 1) % 500))
        server.process.terminate()
        assert server.process.wait(20) == 0


def rush(size):
    """Everyone buys 44 clues at once, and still hears the one notice that's for them."""
    clues = [f"{cart} {box}" for cart in range(2, 6) for box in BOXES]
    with Server("rush", pace=3600):
        ann = Trader("join ann")
        ann.market()
        ann.ask("pack 1 2")
        for clue in clues:
            ann.pack_and_offer(clue, 1)
        buyers = [Trader(f"join t{number}") for number in range(size)]

        began = time.time()
        for buyer in buyers:
            buyer.send(f"buy {clue} 1" for clue in clues)
        ann.ask("offer 1 2 1")
        for buyer in buyers:
            assert all(buyer.reply()[-1].startswith("OK") for _ in clues)
            buyer.ask("me")
            assert buyer.news == ["* ann offers cart 1 in boxes of 2, for 1 coin."], buyer.news
        print(f"{size} traders each bought 44 clues at once in {time.time() - began:.1f} s")


def solved_count(trader, cart):
    for box in SOLVING_BOXES:
        trader.ask(f"pack {cart} {box}")
    [count] = trader.totals(cart)
    return count


def check_blind_page(stranger, load, totals):
    """With no clues, the totals are the load's whole range."""
    heading = stranger.ask(f"notebook {load}")[0]
    fewest, most = map(int, re.search(r"(\d+) to (\d+) eggs", heading).groups())
    assert stranger.totals(load) == totals == list(range(fewest, most + 1))


def check_blind_clues(stranger, load, count):
    """With no clues, each clue on offer would divide the totals by its box's size."""
    figures = [(row["TOTALS"], row["AFTER"]) for row in stranger.table(f"clues {load}")]
    assert figures == [(str(count), str(math.ceil(count / box))) for box in BOXES]


def time_notebook(what, carts, ann, stranger):
    """Everyone waits while a notebook is worked out, so knowing less mustn't cost much more."""
    solved, blind = (trader.least_time(f"notebook {carts}") for trader in (ann, stranger))
    print(f"{what} took {solved * 1e3:.2f} ms with clues, and {blind * 1e3:.2f} without")
    assert blind < 10 * solved
    return blind


def time_clues(load, stranger, notebook_time):
    clues = stranger.least_time(f"clues {load}")
    print(f"every clue on offer for it took {clues * 1e3:.2f} ms")
    assert clues < 5 * notebook_time


def largest_load():
    """Ann knows the counts of sixteen carts, and a stranger has the most totals to add up."""
    with Server("load", pace=1) as server:
        ann, stranger = rich_ann(friends=15), Trader("join stranger")
        parts = win_carts(ann, 16)
        eggs = sum(solved_count(ann, part) for part in parts)

        tried = " ".join(parts)
        assert ann.totals(tried) == [eggs]
        blind_totals = stranger.totals(tried)
        time_notebook("a trial", tried, ann, stranger)

        load = parts[0]
        for part in parts[1:]:
            load = ann.combine(f"{load} {part}")
        server.crash_and_restart(pace=1)
        ann, stranger = Trader(ann.login), Trader(stranger.login)
        assert ann.totals(load) == [eggs]
        check_blind_page(stranger, load, blind_totals)
        notebook_time = time_notebook("a notebook", load, ann, stranger)

        for box in BOXES:
            ann.pack_and_offer(f"{load} {box}", 1)
        check_blind_clues(stranger, load, len(blind_totals))
        time_clues(load, stranger, notebook_time)

        ann.sell(load, eggs)


def own_addresses():
    """A proxy that spreads its clients over the loopback's addresses gets no more joins."""

    def join(name, source):
        with socket.create_connection(("127.0.0.1", PORT), 60, (source, 0)) as connection:
            connection.sendall(f"join {name}\n".encode())
            lines = connection.makefile()
            return next(line for line in lines if line.startswith(("OK Welcome", "NO")))

    with Server("door", pace=3600):
        # A join that's refused counts too.
        for number in range(1000):
            verdict = join(f"t{number % 100}", f"127.0.0.{1 + number % 4}")
            assert verdict.startswith("OK" if number < 100 else "NO That name is taken."), verdict
        for source in ("127.0.0.1", "127.9.9.9"):
            assert join("late", source).startswith("NO Too many people"), source


if __name__ == "__main__":
    crowd(int(os.environ.get("CROWD", 300)))
    rush(500)
    largest_load()
    own_addresses()
