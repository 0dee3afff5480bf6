"""The class that large_class.py and large_round.py teach. Each student is named by their number."""
from fractions import Fraction

CLASS_SIZE = 60
PAIRS_EACH = 50


def piece_by(number):
    """Returns 2,000 words in 20,000 characters, which begin with their writer's number."""
    return f"{number:09} " + "wörterbär " * 1_999


def judge_all(student, number, task_id):
    """Returns the winner's and the loser's number for each of the student's pairs."""
    results = []
    student.call("judging/ask_for_pair", task_id=task_id)
    while pair := student.call("judging/turn", task_id=task_id).get("pair"):
        left, right = int(pair["left"][:9]), int(pair["right"][:9])
        side = "left" if (left + number) % 7 > right % 7 else "right"
        student.call("judging/judge", task_id=task_id, pair_id=pair["id"], stronger=side, reason="é" * 1_000)
        results.append((left, right) if side == "left" else (right, left))

    assert len(results) == len({frozenset(result) for result in results}) == PAIRS_EACH
    assert all(number not in result for result in results)
    return results


def set_and_close_task(teacher, students):
    class_id = teacher.call("classes/start", name="Lecture hall")
    code = teacher.call("roster/of_class", class_id=class_id)["code"]
    brief = {"title": "Epic", "prompt": "Go on.", "word_limit": 2_000, "pairs_each": PAIRS_EACH}
    task_id = teacher.call("writing_tasks/set", class_id=class_id, brief=brief)
    for number, student in enumerate(students):
        student.call("classes/join", code=code)
        student.call("writing/hand_in", task_id=task_id, change={"was": "", "now": piece_by(number)})
    teacher.call("writing_tasks/move_to", task_id=task_id, seen="writing", stage="judging")
    return task_id


def check_scores(teacher, students, task_id, wins, seen):
    """Checks the places, the progress and the feedback. `wins` and `seen` count each writer's verdicts."""
    shares = [Fraction(wins[number], seen[number]) for number in range(CLASS_SIZE)]
    places = {int(row["writer"]): row["place"] for row in teacher.call("results/order", task_id=task_id)}
    assert all(row["judged"] == PAIRS_EACH for row in teacher.call("results/students", task_id=task_id))
    for number, student in enumerate(students):
        assert places[number] == 1 + sum(share > shares[number] for share in shares)
        outcomes = student.call("writing/feedback", task_id=task_id)
        assert (sum(outcome["won"] for outcome in outcomes), len(outcomes)) == (wins[number], seen[number])
