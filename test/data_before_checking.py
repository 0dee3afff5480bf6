#!/usr/bin/env python3
"""Starts the built server on data_before_checking/, which the build of commit 80e6d6e saved, before there
was a checking stage or any striking out. That has a task at each of its three stages."""
from built_server import signed_in
from saved_data import JUDGED, UNJUDGED, serving_copy_of, states_by_title

ANNS_FEEDBACK = [
    {"rival": "Bells.", "own_side": "right", "won": False, "reason": "B beats A"},
    {"rival": "Crows.", "own_side": "right", "won": False},
]

with serving_copy_of("data_before_checking"):
    teacher, ann = signed_in("admin"), signed_in("ann")
    tasks = [listed["details"] for listed in teacher.call("agenda/latest")]
    loaded = states_by_title(tasks, teacher, ann)
    assert loaded == {
        "Left at writing": ("writing", UNJUDGED, [], [], []),
        "Left at judging": ("judging", JUDGED, [], [], []),
        "Left at feedback": ("feedback", JUDGED, [], [], ANNS_FEEDBACK),
    }, loaded
