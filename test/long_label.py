#!/usr/bin/env python3
"""Reports a wipe with a vast label and with a wrong one, neither of which stops the right one."""
import sys

sys.dont_write_bytecode = True
from helpers import add_disk, call, run_with_server


def main():
    approval = {"steps": [{"action": "wipe", "disk_id": add_disk("D-1")}]}
    [wipe] = call("POST", "/confirmations", approval)["wipe_ids"]
    path = f"/wipes/{wipe}/completion"
    for label, key in [("x" * 1_000_000, None), ("D-0", "k")]:
        refusal = call("POST", path, {"disk_label": label}, refusal_status=409, key=key)
        assert refusal["code"] == "wrong_disk", refusal
    assert call("POST", path, {"disk_label": "D-1"}, key="k")["state"] == "done"


run_with_server(main)
