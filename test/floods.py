#!/usr/bin/env python3
"""One member posts the most and the longest searches and leads that they may, and another reads them."""
from built_server import as_admin, call, join, timed

WORDS = "🎻" * 1000
DRONE = "A" * 3988 + "|1A:|2A:|"  # It's played four times over, and has a drone's fragment at every note.


def search(notes):
    padding = "🎻" * (998 - len(notes))
    return {"headline": WORDS[:100], "story": WORDS, "scrap": {"notes": f'{notes}"{padding}"'}}


def post_tune(connection, notes):
    names = {"title": WORDS[:100], "other_names": [WORDS[:100]] * 20}
    return call(connection, "tunes/post", details=names | {"story": WORDS, "notes": notes})


with as_admin() as connection:
    join(connection, "ann")
    post_tune(connection, DRONE)
    tune_id = post_tune(connection, "DEFG" * 997 + "|1AB:|2AB:|")
    drone_search = call(connection, "searches/post", details=search("d" * 128))
    for _ in range(499):
        search_id = call(connection, "searches/post", details=search("DEFGDEG" * 18))
    call(connection, "searches/post", status=400, details=search("DEFG"))

    lead = {"search_id": search_id, "text": WORDS, "tune_id": tune_id}
    for _ in range(20):
        call(connection, "leads/post", **lead)
    call(connection, "leads/post", status=400, **lead)

    join(connection, "bo")
    board = timed(connection, "board/list", shelf="open")
    assert len(board["cards"]) == 10 and board["counts"]["open"] == 500
    leads = timed(connection, "leads/list", search_id=search_id)
    assert len(leads) == 20
    assert timed(connection, "finder/matches_for_search", id=search_id)["tally"]["loose"] == 1
    assert timed(connection, "finder/matches_for_search", id=drone_search)["tally"]["exact"] == 1
    call(connection, "leads/post", **lead)
    call(connection, "searches/post", details=search("DEFG"))
