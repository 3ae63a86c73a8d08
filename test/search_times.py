#!/usr/bin/env python3
"""Times a search and a page of the board, with 3,000 tunes and then with one member's worst."""
import random

from built_server import as_admin, best_of_three, call


def random_notes(count):
    return "".join(random.choices("DEFGABcdefg", k=count))


def post_all(connection, tunes):
    for notes in tunes:
        call(connection, "tunes/post", details={"title": "A tune", "notes": notes})


def check(connection, label, notes, kind, at_least, limit):
    scrap = {"notes": notes}
    for _ in range(10):
        call(connection, "searches/post", details={"headline": label, "scrap": scrap})

    found, search_time = best_of_three(connection, "finder/matches", scrap=scrap)
    board, board_time = best_of_three(connection, "board/list", shelf="open")
    print(f"{label}: a search took {search_time:.2f} s, and the board {board_time:.2f} s")
    assert found["tally"][kind] >= at_least, found["tally"]
    assert [card["tally"] for card in board["cards"]] == [found["tally"]] * 10
    assert search_time < limit and board_time < limit


# These notes are played four times over, so 62 such tunes are nearly a million notes.
def longest(notes):
    return [notes + "|1AB:|2AB:|"] * 62


random.seed(1)
TUNEBOOK = [random_notes(200) for _ in range(3000)]
OWN_TUNES = [random_notes(333) for _ in range(3000)]

# Each is as much as a member may post, with fragments that make the most work of it.
WORST = [
    (OWN_TUNES, [("the most tunes", OWN_TUNES[0][:128].upper(), "loose", 1)]),
    (longest("AB" * 1994), [
        ("an outline that's everywhere", "AAB" * 42, "loose", 62),
        ("three slips everywhere", "ABABABcABABABcABABABcABABAB", "loose", 62),
        ("a variation everywhere", "AB" * 63 + "Ac", "variations", 62),
    ]),
    (longest("".join(note * 664 for note in "CDEFGA")), [
        ("a passage of thousands of notes", "CDEFGAB" * 4, "loose", 62),
        ("an exact match nearly everywhere", "d" * 128, "exact", 62),
    ]),
]

with as_admin() as connection:
    post_all(connection, TUNEBOOK)
    check(connection, "3,000 tunes", TUNEBOOK[0][:128].upper(), "loose", 1, limit=1)

for tunes, fragments in WORST:
    with as_admin() as connection:
        post_all(connection, TUNEBOOK + tunes)
        for fragment in fragments:
            check(connection, *fragment, limit=2)
