#!/usr/bin/env python3
# Times `plan` and `clues` on the fullest yards, through the built server. Winning that many carts
# takes over a minute, so the gate doesn't run this. After `stet build`:
#
#     PROGRAM=tmp/main PORT=7001 slow/yard.py
import pathlib
import sys
import tempfile
import time

sys.dont_write_bytecode = True
sys.path.insert(0, str(pathlib.Path(__file__).parent.parent / "test"))
from market import BOXES, Trader, crash, start


def solve(trader, cart):
    for box in (7, 9, 11):
        trader.attempt(f"pack {cart} {box}")  # It may be solved already.


def win_carts(trader, wanted, study):
    bids = 0
    while len(owned := trader.carts()) < wanted:
        for row in trader.market():
            if row[6] == "-" and bids < wanted:
                bids += trader.attempt(f"bid {row[0]} {row[4]}")[-1].startswith("OK")
                study(row[0])
        time.sleep(0.5)
    return owned


def compare(trader, what):
    notebook, plan = (trader.least_time(line) for line in ("notebook", "plan"))
    print(f"with {what}, notebook took {notebook * 1e3:.2f} ms, and plan {plan * 1e3:.2f}")
    assert plan < 2 * notebook
    return [row.split() for row in trader.ask("plan")[1:-1]]


def rich_ann():
    """Friends pay Ann for a clue, so that she can afford every cart."""
    ann = Trader("join ann")
    ann.market()
    ann.ask("pack 5 2")
    ann.ask("offer 5 2 3000")
    for number in range(30):
        Trader(f"join friend{number}").ask("buy 5 2 3000")
    return ann


def fullest_yards(data):
    server = start(data, 1)
    try:
        ann = rich_ann()
        login = ann.login

        # Every cart is solved, so each can go in a load. With 49, so can all five on sale, once a
        # slower pace has brought carts that wait and orders that outlast them.
        assert len(win_carts(ann, 49, lambda cart: solve(ann, cart))) == 49
        crash(server)
        time.sleep(20)
        server = start(data, 10)
        ann = Trader(login)
        while len(ann.ask("orders")) < 6:
            time.sleep(0.05)
        for row in ann.market():
            solve(ann, row[0])
            ann.ask(f"bid {row[0]} {row[4]}")
        assert [row[1] for row in compare(ann, "49 carts and 5 on sale")].count("now") == 4

        crash(server)
        server = start(data, 1)
        ann = Trader(login)
        while len(ann.carts()) < 54:
            time.sleep(0.5)
        rows = compare(ann, "54 carts")
        assert [row[1] for row in rows] == ["now"] * 4

        # An order may leave at any moment at this pace, so the load is only sold to the grocer.
        eggs, carts = int(rows[0][2]), " ".join(rows[0][5:])
        assert ann.totals(carts) == [eggs]
        load = ann.ask(f"combine {carts}")[-1].split()[-1].rstrip(".")
        assert f"counts {eggs:,} eggs" in ann.ask(f"sell {load}")[-1]
    finally:
        crash(server)


def compare_clues(trader, what):
    time.sleep(5)  # The burst has to refill, or the limit on commands would set both times.
    notebook, clues = (trader.least_time(line) for line in ("notebook", "clues"))
    print(f"with {what}, notebook took {notebook * 1e3:.2f} ms, and clues {clues * 1e3:.2f}")
    assert len(trader.ask("clues")[1:-1]) == 59 * len(BOXES)
    assert clues < 5 * notebook


def every_clue_on_offer(data):
    server = start(data, 1)
    try:
        ann = rich_ann()
        sellers = {box: Trader(f"join seller{box}") for box in BOXES}

        def offer_all(cart):
            for box, seller in sellers.items():
                seller.attempt(f"pack {cart} {box}")  # It may be packed already.
                seller.attempt(f"offer {cart} {box} 1")

        assert len(win_carts(ann, 49, offer_all)) == 49
        for row in ann.market():
            offer_all(row[0])
            ann.ask(f"bid {row[0]} {row[4]}")
        while len(ann.carts()) < 54:
            time.sleep(0.1)

        # A slower pace brings five carts that wait, once the first ones have left.
        crash(server)
        time.sleep(6)
        server = start(data, 3600)
        ann, sellers = Trader(ann.login), {box: Trader(each.login) for box, each in sellers.items()}
        while len(ann.ask("orders")) < 6:
            time.sleep(0.05)
        on_sale = [row[0] for row in ann.market()]
        for cart in on_sale:
            offer_all(cart)

        compare_clues(ann, "every clue on offer and none bought")
        for box in (11, 9, 7):
            for cart in ann.carts() + on_sale:
                ann.ask(f"buy {cart} {box} 1")
            compare_clues(ann, f"each cart's clue for {box}s bought")
    finally:
        crash(server)


with tempfile.TemporaryDirectory() as folder:
    fullest_yards(f"{folder}/data")
    every_clue_on_offer(f"{folder}/offers")
