#!/usr/bin/env python3
# Times `plan` and `clues` on the fullest yards, through the built server. Winning that many carts
# takes over a minute, so the gate doesn't run this. After `stet build`:
#
#     PROGRAM=tmp/main PORT=7001 slow/yard.py
import pathlib
import sys
import tempfile
import time

sys.dont_write_bytecode = True
sys.path.insert(0, str(pathlib.Path(__file__).parent.parent / "test"))
from harness import BOXES, SOLVING_BOXES, Server, Trader, rich_ann, win_carts


def solve(trader, cart):
    for box in SOLVING_BOXES:
        trader.attempt(f"pack {cart} {box}")  # It may be solved already.


def wait_for_orders(trader):
    while len(trader.table("orders")) < 4:
        time.sleep(0.05)


def bid_on_all(trader, study):
    for row in trader.market():
        study(row["CART"])
        trader.ask(f"bid {row['CART']} {row['RESERVE']}")


def compare_plan(trader, what):
    notebook, plan = (trader.least_time(line) for line in ("notebook", "plan"))
    print(f"with {what}, notebook took {notebook * 1e3:.2f} ms, and plan {plan * 1e3:.2f}")
    assert plan < 2 * notebook
    return trader.table("plan")


def fullest_yards(data):
    with Server(data, pace=1) as server:
        ann = rich_ann(friends=30)
        login = ann.login

        # Every cart is solved, so each can go in a load. With 49, so can all five on sale, once a
        # slower pace has brought carts that wait and orders that outlast them.
        win_carts(ann, 49, lambda cart: solve(ann, cart))
        server.crash_and_restart(pace=10, seconds_down=20)
        ann = Trader(login)
        wait_for_orders(ann)
        bid_on_all(ann, lambda cart: solve(ann, cart))
        rows = compare_plan(ann, "49 carts and 5 on sale")
        assert [row["WHEN"] for row in rows].count("now") == 4

        server.crash_and_restart(pace=1)
        ann = Trader(login)
        while len(ann.carts()) < 54:
            time.sleep(0.5)
        rows = compare_plan(ann, "54 carts")
        assert [row["WHEN"] for row in rows] == ["now"] * 4

        # An order may leave at any moment at this pace, so the load is only sold to the grocer.
        eggs, carts = int(rows[0]["EGGS"]), rows[0]["CARTS"]
        assert ann.totals(carts) == [eggs]
        ann.sell(ann.combine(carts), eggs)


def compare_clues(trader, what):
    time.sleep(5)  # The burst has to refill, or the limit on commands would set both times.
    notebook, clues = (trader.least_time(line) for line in ("notebook", "clues"))
    print(f"with {what}, notebook took {notebook * 1e3:.2f} ms, and clues {clues * 1e3:.2f}")
    assert len(trader.table("clues")) == 59 * len(BOXES)
    assert clues < 5 * notebook


def every_clue_on_offer(data):
    with Server(data, pace=1) as server:
        ann = rich_ann(friends=30)
        sellers = {box: Trader(f"join seller{box}") for box in BOXES}

        def offer_all(cart):
            for box, seller in sellers.items():
                seller.attempt(f"pack {cart} {box}")  # It may be packed already.
                seller.attempt(f"offer {cart} {box} 1")

        win_carts(ann, 49, offer_all)
        bid_on_all(ann, offer_all)
        while len(ann.carts()) < 54:
            time.sleep(0.1)

        # A slower pace brings five carts that wait, once the first ones have left.
        server.crash_and_restart(pace=3600, seconds_down=6)
        ann, sellers = Trader(ann.login), {box: Trader(each.login) for box, each in sellers.items()}
        wait_for_orders(ann)
        on_sale = [row["CART"] for row in ann.market()]
        for cart in on_sale:
            offer_all(cart)

        compare_clues(ann, "every clue on offer and none bought")
        for box in reversed(SOLVING_BOXES):
            for cart in ann.carts() + on_sale:
                ann.ask(f"buy {cart} {box} 1")
            compare_clues(ann, f"each cart's clue for {box}s bought")


with tempfile.TemporaryDirectory() as folder:
    fullest_yards(f"{folder}/data")
    every_clue_on_offer(f"{folder}/offers")
