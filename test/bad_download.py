#!/usr/bin/env python3
"""Discards and thins large files partway through their downloads.

This needs real sockets, since a scene's client reads a whole file at once.
"""
import itertools
import time

from built_server import (
    MIB, Download, Server, create_five_step_run, create_group, set_budget, upload,
)


def discard(lead, run, step):
    lead.call("DELETE", f"{run}/checkpoints/{step}")


def replace_and_thin_a_large_file(lead):
    large = b"airflow " * (25 * MIB)
    bad_run, thinned_run = create_five_step_run(lead, "bad"), create_five_step_run(lead, "thinned")
    for run in [bad_run, thinned_run]:
        upload(lead, run, 25, 200, large)

    bad, thinned = Download(lead, bad_run, 25, large), Download(lead, thinned_run, 25, large)
    discard(lead, bad_run, 25)
    upload(lead, bad_run, 25, 200, b"a good copy")
    set_budget(lead, thinned_run, 50)
    time.sleep(5)
    assert not bad.finishes(), "the rest of a bad file came"
    assert thinned.finishes(), "a thinned file's download was cut off"


def act_out(lead, run, events, file):
    """Returns whether these events had a lead discard this file from step 25."""
    held, is_bad = file, False
    for event in events:
        if event == "discard":
            discard(lead, run, 25)
            is_bad = is_bad or held == file
        elif event == "thin":
            set_budget(lead, run, 20)
            set_budget(lead, run, 10**15)
        else:
            held = file if event == "restore" else b"another file"
            upload(lead, run, 25, 200, held)
    return is_bad


def try_every_history(lead):
    """Step 25 loses its file, may get one back, and may lose that too, in each way there is."""
    file = b"airflow " * (3 * MIB)  # more than a socket's buffers hold
    turns = [["discard", "thin"], ["restore", "replace"], ["discard", "thin"]]
    downloads = []
    for count in range(len(turns) + 1):
        for events in itertools.product(*turns[:count]):
            if events[:2] == ("discard", "restore"):
                continue  # That upload is refused.

            run = create_five_step_run(lead, "-".join(["wing", *events]))
            upload(lead, run, 25, 200, file)
            begun = [Download(lead, run, 25, file), Download(lead, run, 25, file).resumed()]

            # The same bytes at another step don't count.
            upload(lead, run, 26, 200, file)
            discard(lead, run, 26)
            is_bad = act_out(lead, run, events, file)
            downloads += [(run, download, is_bad) for download in begun]

    time.sleep(5)
    wrong = {run for run, download, is_bad in downloads if download.finishes() == is_bad}
    assert not wrong, f"these runs' downloads ended the wrong way: {sorted(wrong)}"


with Server():
    lead = create_group()
    try_every_history(lead)
    replace_and_thin_a_large_file(lead)
