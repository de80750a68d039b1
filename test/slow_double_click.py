#!/usr/bin/env -S python3 -B
"""A double click on "Replay" only replays, even if the system allows it more than half a second."""
import time

from chromium import open_tab


def click(tab, place, count):
    for kind in ["mousePressed", "mouseReleased"]:
        tab.call("Input.dispatchMouseEvent", type=kind, button="left", clickCount=count, **place)
    tab.wait_for(".stage")


def wait_out_the_shield(tab):
    deadline = time.monotonic() + 60
    while tab.texts(".shield"):
        assert time.monotonic() < deadline, "the shield never went"
        time.sleep(0.02)


with open_tab() as tab:
    tab.resize(1280, 800)
    tab.visit()

    # She stops high, so the card is low, and "Pull" comes under its buttons in the replay.
    tab.perform("", -50)
    box = tab.run("document.getElementById('replay').getBoundingClientRect().toJSON()")
    place = {"x": box["x"] + box["width"] / 2, "y": box["y"] + box["height"] / 2}
    click(tab, place, count=1)
    wait_out_the_shield(tab)
    click(tab, place, count=2)
    assert tab.texts("#moment") and tab.texts(".angle") == ["50° left"], "the second click acted"

    # A new series of clicks is the player's own.
    click(tab, place, count=1)
    assert not tab.texts("#moment") and tab.texts(".angle") != ["50° left"], "a new click was lost"
