#!/usr/bin/env python3
"""Runs the built server on a data folder that's in use, missing, or a backup."""
import shutil
from pathlib import Path

from harness import OPEN_TERMS, RECORDED, SPARE_ADDRESS, ask, launch, start, stop, write_policies


def withdraw(customer):
    assert ask(customer, type="withdraw", at="2020-01-01T00:00:00Z") == RECORDED


def expect_withdrawn(customer):
    reply = ask(customer, type="check", number="+12125550100", purpose="survey")
    assert reply == {"result": "blocked", "reasons": ["consent_withdrawn"], "next": None}, reply


def check_folder_in_use():
    first = start("--data", "in-use")
    withdraw("ann")
    assert launch("--data", "in-use", address=SPARE_ADDRESS).wait(30) == 3
    expect_withdrawn("ann")
    stop(first)


def check_missing_folder():
    assert launch("--data", "missing", DATA_THERE="1").wait(30) == 2
    assert not Path("missing").exists()


def check_backup():
    customers = [f"customer-{n}" for n in range(200)]
    server = start("--data", "original")
    for customer in customers:
        withdraw(customer)
    stop(server)

    shutil.copytree("original", "backup")
    start("--data", "backup", DATA_THERE="1")
    for customer in customers:
        expect_withdrawn(customer)


write_policies({"survey": OPEN_TERMS})
check_folder_in_use()
check_missing_folder()
check_backup()
