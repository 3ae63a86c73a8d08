#!/usr/bin/env python3
"""Fills the built server with a large tunebook, and checks that searches still get their answers."""
import random

from built_server import as_admin, best_of_three, call, timed

TUNE_COUNT = 3000
LONG_TUNE_COUNT = 2200  # Their pitches are more than a request's memory can hold.


def random_bars(count):
    return "|".join("".join(random.choices("DEFGABcdefg", k=8)) for _ in range(count))


def fill_and_search(connection):
    random.seed(1)
    reels = [f"|:{random_bars(8)}::{random_bars(8)}:|" for _ in range(TUNE_COUNT)]
    longest = "A" * 3998 + ":|"
    for number, notes in enumerate(reels + [longest]):
        call(connection, "tunes/post", details={"title": f"No. {number}", "notes": notes})
    for notes in reels[:10]:
        details = {"headline": "A reel", "scrap": {"notes": notes[2:19]}}
        call(connection, "searches/post", details=details)

    board = timed(connection, "board/list", shelf="open")
    assert [card["tally"]["exact"] for card in board["cards"]] == [1] * 10

    # The longest fragment matches the longest tune at nearly every note, which is the most work.
    found = timed(connection, "finder/matches", scrap={"notes": "d" * 128})
    assert [len(match["finding"]["marks"]["matched"]) for match in found["matches"]] == [3998]
    assert len(timed(connection, "tunes/list")) == TUNE_COUNT + 1


# A curator can post these, or 36 members between them. Each is played four times over, which makes 16,000 notes.
def fill_with_long_tunes(connection):
    for _ in range(LONG_TUNE_COUNT):
        call(connection, "tunes/post", details={"title": "A drone", "notes": "A" * 3988 + "|1A:|2A:|"})

    found = timed(connection, "finder/matches", scrap={"notes": "dddd"})
    assert found["tally"]["exact"] > LONG_TUNE_COUNT

    # These, and the one in name_long_tunes, are all the other calls that go through the whole tunebook.
    board = timed(connection, "board/list", shelf="open")
    assert [card["tally"]["exact"] for card in board["cards"]] == [1] * 10
    found = timed(connection, "finder/matches_for_search", id=board["cards"][0]["id"])
    assert found["tally"]["exact"] == 1
    timed(connection, "standards/post_all")
    assert len(timed(connection, "tunes/list")) == TUNE_COUNT + 1 + LONG_TUNE_COUNT + 10


def name_long_tunes(connection):
    offered = timed(connection, "tunes/by_name", typed="drone", count=LONG_TUNE_COUNT)
    details = {"headline": "A drone", "scrap": {"notes": "dddd"}}
    search_id = call(connection, "searches/post", details=details)
    for tune in offered["tunes"]:
        call(connection, "leads/post", search_id=search_id, text="This?", tune_id=tune["id"])
    assert len(timed(connection, "leads/list", search_id=search_id)) == LONG_TUNE_COUNT


def seconds_to_miss(connection, notes):
    found, seconds = best_of_three(connection, "finder/matches", scrap={"notes": notes})
    assert found["matches"] == []
    print(f"a near miss of {len(notes)} notes took {seconds * 1000:.0f} ms")
    return seconds


# Each of these keeps in step with the long tunes at every note, until its two odd ones.
def compare_near_misses(connection):
    short = seconds_to_miss(connection, "A" * 10 + "Cc")
    for first, second in [(126, 127), (0, 127), (63, 64), (2, 125), (60, 120)]:
        notes = ["A"] * 128
        notes[first], notes[second] = "C", "c"
        assert seconds_to_miss(connection, "".join(notes)) < 3 * short


with as_admin() as connection:
    fill_and_search(connection)
    fill_with_long_tunes(connection)
    name_long_tunes(connection)
    compare_near_misses(connection)
